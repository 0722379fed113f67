// The puck, a second at a time: who has it, where it is, and what stops play.
import random { Rng }
import ./strength { Strength }
import ./team { line_size }

// The goal lines are this far from centre ice. We attack the positive end.
pub const goal_line = 32
const shooting_distance = 9
const stride = 5

// Each of these is a chance per second, between evenly matched lines.
const turnover_chance = 0.13
const pass_chance = 0.3
const shot_chance = 0.5
const whistle_chance = 0.009

// And these are chances per shot.
const goal_chance = 0.14
const freeze_chance = 0.12

// An edge of this many points doubles the odds.
const points_to_double_goals = 16.0
const points_to_halve_turnovers = 35.0

// Nothing stops play sooner than this after a faceoff.
pub const shortest_shift = 8

pub type Side = us | them

pub fn Side.other(self) -> Side {
  if self is :us { :them } else { :us }
}

// A skater's place in their line.
pub type Slot = Int where 0 <= it < line_size

pub data Puck {
  position: Int = 0,
  side: Side,
  carrier: Slot,
  // The teammate who passed it to the carrier.
  passer: Slot? = none,
}

pub table Call | story: Str {
  offside      | "Offside."
  pile_up      | "Everybody falls down."
  out_of_play  | "Puck over the glass."
  net_off      | "The net comes loose."
  icing        | "Icing, by accident."
}

// What came of one second.
pub type Outcome = play_on | rebound | frozen | goal | whistle(Call)

pub fn face_off(edit rng: Rng) -> Puck {
  Puck { side: if rng.chance(0.5) { :us } else { :them }, carrier: rng.below(line_size) }
}

// Plays one second. After a shot, the puck is still the shooter's if play has stopped.
pub fn Puck.advance(
  edit self,
  ours: Strength,
  theirs: Strength,
  shift_seconds: Size,
  edit rng: Rng,
) -> Outcome {
  claim if shift_seconds < 8 { result is :play_on }

  edge = F64(if @side is :us { ours.edge_over(theirs) } else { theirs.edge_over(ours) })
  forward = if @side is :us { 1 } else { -1 }
  can_stop = shift_seconds >= shortest_shift

  if can_stop and rng.chance(whistle_chance) { return :whistle(Call.all[rng.below(Call.all.size)]) }

  if rng.chance(scaled(turnover_chance, -edge / points_to_halve_turnovers)) {
    @turn_over(edit rng)
  } else if @position * forward < goal_line - shooting_distance {
    @position += forward * rng.between(stride - 2, stride + 1)
    if rng.chance(pass_chance) { @pass(edit rng) }
  } else if can_stop and rng.chance(shot_chance) {
    return @shoot(edge, edit rng)
  } else {
    @pass(edit rng)
  }

  :play_on
}

fn Puck.shoot(edit self, edge: F64, edit rng: Rng) -> Outcome {
  if rng.chance(scaled(goal_chance, edge / points_to_double_goals)) { return :goal }
  if rng.chance(freeze_chance) { return :frozen }
  @turn_over(edit rng)
  :rebound
}

fn Puck.pass(edit self, edit rng: Rng) {
  @passer = @carrier
  @carrier = (@carrier + rng.between(1, line_size - 1)) % line_size
}

fn Puck.turn_over(edit self, edit rng: Rng) {
  self = Puck { position: @position, side: @side.other(), carrier: rng.below(line_size) }
}

// Returns `chance` with its odds doubled this many times, so it's always between 0 and 1.
fn scaled(chance: F64, doublings: F64) -> F64 {
  odds = chance / (1.0 - chance) * F64(2.0).pow(doublings)
  odds / (1.0 + odds)
}
