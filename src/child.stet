// One child on the team: how long they've played, how tired they are and how good they've become.

const max_rating = 90
pub const exhausted = 1000

const tiring_per_second = 5
const recovery_per_second = 12

// After this much ice time, a child has closed half of the gap between their talent and the best
// rating. So the children who start furthest behind gain the most from a minute.
const seconds_to_halve_gap = 4000

pub type Rating = Int where 0 <= it <= max_rating
pub type Tiredness = Int where 0 <= it <= exhausted

// `attack` makes goals, and `defence` prevents them.
pub data Skills { attack: Rating, defence: Rating }

pub type Child {
  pub readonly name: Text,
  // What the child could do on joining the team.
  pub readonly talent: Skills,
  pub readonly tiredness: Tiredness = 0,
  pub readonly seconds_today: Size = 0,
  // This includes today's.
  pub readonly seconds_this_season: Size = 0,
  // This includes the season's. Learning goes on as though the years were one long season.
  pub readonly seconds_in_all: Size = 0,
}
  claim @seconds_today <= @seconds_this_season <= @seconds_in_all
  // Skills follow from talent and ice time, so nothing but ice time can change them.
  claim every method { @talent == old @talent }
  claim every method {
    @seconds_in_all - old @seconds_in_all == @seconds_this_season - old @seconds_this_season
  }

pub fn Child.new(name: Str, talent: Skills) -> Child { Child { name, talent } }

// Plays for one second.
pub fn Child.skate(edit self) {
  @seconds_today += 1
  @seconds_this_season += 1
  @seconds_in_all += 1
  @tiredness = min(@tiredness + tiring_per_second, exhausted)
}

pub fn Child.rest(edit self, seconds: Size) {
  claim @tiredness <= old @tiredness
  claim if seconds > 0 and old @tiredness > 0 { @tiredness < old @tiredness }
  claim @skills() == (old self).skills()

  @tiredness = max(@tiredness - seconds * recovery_per_second, 0)
}

// A week has gone by since the last game.
pub fn Child.start_game(edit self) {
  @tiredness = 0
  @seconds_today = 0
}

// The same child, back for another year.
pub fn Child.next_year(self) -> Child {
  claim result.skills() == @skills() and result.skills_in_fall() == @skills()

  Child { name: @name, talent: @talent, seconds_in_all: @seconds_in_all }
}

// What the child can do when fresh.
pub fn Child.skills(self) -> Skills { @skills_after(@seconds_in_all) }

pub fn Child.skills_before_today(self) -> Skills { @skills_after(@seconds_in_all - @seconds_today) }

// What the child could do before this year's first game.
pub fn Child.skills_in_fall(self) -> Skills {
  @skills_after(@seconds_in_all - @seconds_this_season)
}

fn Child.skills_after(self, seconds: Size) -> Skills {
  Skills { attack: grown(@talent.attack, seconds), defence: grown(@talent.defence, seconds) }
}

// What the child can do right now. An exhausted child has half of their skills.
pub fn Child.form(self) -> Skills {
  // Tiredness never helps a child, and never costs more than half.
  claim @skills().attack / 2 <= result.attack <= @skills().attack
  claim @skills().defence / 2 <= result.defence <= @skills().defence
  claim if @tiredness == 0 { result == @skills() }

  skills = @skills()
  energy = 2 * exhausted - @tiredness
  Skills {
    attack: skills.attack * energy / (2 * exhausted),
    defence: skills.defence * energy / (2 * exhausted),
  }
}

fn grown(talent: Rating, seconds: Size) -> Rating {
  claim if seconds == 0 { result == talent }

  talent + (max_rating - talent) * seconds / (seconds + seconds_to_halve_gap)
}

pub proof fn playing_never_makes_a_child_worse(earlier: Child, later: Child) {
  require earlier.talent == later.talent, earlier.seconds_in_all <= later.seconds_in_all
  claim earlier.skills().attack <= later.skills().attack
  claim earlier.skills().defence <= later.skills().defence
}
