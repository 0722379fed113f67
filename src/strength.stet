// How good a line is, taken as a whole.
import ./friends { Friendships }
import ./team { Line, Team, line_size }

// What each pair of friends adds to their line's attack and to its defence.
pub const friendship_bonus = 3

// These are on the same scale as one child's skills.
pub data Strength { attack: Int, defence: Int }

pub fn of(line: Line, team: Team, friendships: Friendships) -> Strength {
  bonus = friendship_bonus * friendships.count_pairs_in(line)
  Strength {
    attack: line.sum(id => team.children[id].form().attack) / line_size + bonus,
    defence: line.sum(id => team.children[id].form().defence) / line_size + bonus,
  }
}

// How far this line's attack outmatches the defence that it faces.
pub fn Strength.edge_over(self, other: Strength) -> Int { @attack - other.defence }
