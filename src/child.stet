// One child on the team.

pub type Rating = Int where 0 <= it <= 90

// `attack` makes goals, and `defence` prevents them.
pub data Skills { attack: Rating, defence: Rating }

pub type Child {
  pub readonly name: Text,
  // What the child could do before the first game.
  pub readonly talent: Skills,
}

pub fn Child.new(name: Str, talent: Skills) -> Child { Child { name, talent } }
