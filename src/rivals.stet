// The teams on the schedule, and the lines that they send out.
import random { Rng }
import ./roster { Year }
import ./strength { Strength }

// In the order that they're played. `level` is added to the ratings of all the team's lines.
pub table Rival | town: Str    | nickname: Str | level: Int | rumour: Str {
  elks          | "Elbow"      | "Elks"        | -6         | "Half of them learned to stop last week."
  badgers       | "Birsay"     | "Badgers"     | 0          | "They practise on a dugout, in the dark."
  lakers        | "Lucky Lake" | "Lakers"      | 5          | "Three sets of cousins, who pass without looking."
  oilers        | "Outlook"    | "Oilers"      | 10         | "Their bags match. So do their parents' jackets."
  kings         | "Kyle"       | "Kings"       | 15         | "Last year's champions. Their coach has a whiteboard."
}

pub table Unit | title: Str       | attack: Int | defence: Int | advice: Str {
  top_line     | "Their top line" | 66          | 62           | "Good at everything."
  snipers      | "The snipers"    | 64          | 30           | "They never skate back."
  wall         | "The wall"       | 26          | 64           | "Big, slow and in the way."
  beginners    | "The beginners"  | 24          | 28           | "Mostly staying upright."
}

// What every rival adds to its attack and its defence from one year to the next.
pub const gain_per_year = 3

pub fn Rival.strength_of(self, unit: Unit, year: Year) -> Strength {
  level = @level + gain_per_year * (year - 1)
  Strength { attack: unit.attack + level, defence: unit.defence + level }
}

// The other coach never leaves a line out for two shifts running.
pub fn next_unit(last: Unit?, edit rng: Rng) -> Unit {
  rng.choice(Unit.all.filter(unit => unit != last)) else panic("there's more than one unit")
}

test "the opponents change at every whistle" (seed: Int, last: Unit) {
  var rng = random.new(seed)
  expect next_unit(last, edit rng) != last
}

test "each rival is stronger than the last, at both ends of the ice" {
  (game, unit, year) = (each(1..Rival.all.size), each(Unit.all), each(1, 2, 3))
  (last, next) =
    (Rival.all[game - 1].strength_of(unit, year), Rival.all[game].strength_of(unit, year))
  expect next.attack > last.attack and next.defence > last.defence
}

test "the rivals come back 3 better each year" {
  expect Rival.elks.strength_of(:top_line, 1) == Strength { attack: 60, defence: 56 }
  expect Rival.elks.strength_of(:top_line, 2) == Strength { attack: 63, defence: 59 }
  expect Rival.elks.strength_of(:top_line, 3) == Strength { attack: 66, defence: 62 }
}
