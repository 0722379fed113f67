// One game, from the opening faceoff to the final buzzer.
import random { Rng }
import ./friends { Friendships }
import ./mishaps { Absences, Mishap }
import ./offers { Hunches, Offer }
import ./play { Call, Puck }
import ./rivals { Rival, Unit }
import ./roster { ChildId, team_size }
import ./sitting { Sitting }
import ./strength { Strength }
import ./team { Line, Team, has_had_a_week_off, has_played_a_second, has_played_shift, has_rested }

pub const period_seconds = 300
pub const game_seconds = 3 * period_seconds
const intermission_seconds = 40

// The position of one of the three offers.
pub type Choice = Int where 0 <= it < 3

// Counts from 1.
pub type Period = Int where 1 <= it <= 3

pub type Phase = choosing([Offer; 3]) | playing(Line) | over

pub type Event =
  | goal_for(ChildId, ChildId?)  // The scorer, and who passed.
  | goal_against
  | shot_for(ChildId)
  | shot_against
  | frozen
  | whistle(Call)
  | buzzer(Period)
  | new_friends(ChildId, ChildId)
  | mishap(ChildId, Mishap)

pub type Game {
  pub readonly rival: Rival,
  pub readonly team: Team,
  pub readonly friendships: Friendships,
  pub readonly absences: Absences,
  pub readonly phase: Phase,
  pub readonly sitting: Sitting = Sitting {},
  // The opponents who are on the ice, or coming out.
  pub readonly unit: Unit,
  pub readonly puck: Puck,
  pub readonly goals_for: Size = 0,
  pub readonly goals_against: Size = 0,
  // These two are about the shift that's being played, or that has just ended.
  pub readonly shift_seconds: Size = 0,
  pub readonly events: List<Event> = [],
  rng: Rng,
  // The latest whistle's. They're kept so that making the offers again brings no new luck.
  hunches: Hunches,
}
  claim if @phase is :choosing(three) { offers.are_fair(three, @team, @absences.available()) }
  // The second group defends only when the Gophers are ahead, and so attacks in a tie.
  claim if @phase is :choosing(three) {
    three[1].plan == if @goals_for > @goals_against { :defend } else { :attack }
  }
  claim if @phase is :choosing(three) {
    others = @absences.available().filter(id => id != @sitting.child())
    offers.has_pals(three[2].line, @friendships, others)
  }
  // A child who's sitting, or would be but for a mishap, is on no card, and isn't on the ice.
  claim if @sitting.request is :granted(id) | :away(id) and @phase is :choosing(three) {
    every offer in three { not offer.line.has(id) }
  }
  claim if @sitting.request is :granted(id) | :away(id) and @phase is :playing(line) {
    not line.has(id)
  }
  // Only a mishap, or having played least, keeps the child who's asked from sitting.
  claim if @phase is :choosing(_) { @sitting.is_settled(@team, @absences) }
  claim @team.seconds_today <= game_seconds
  claim (@phase is :over) == (@team.seconds_today == game_seconds)

pub fn Game.new(
  rival: Rival,
  take team: Team,
  take friendships: Friendships,
  take rng: Rng,
) -> Game {
  claim never panics  // So there are always three groups for the opening faceoff.
  claim result.phase is :choosing(_) and result.goals_for == 0 and result.goals_against == 0
  claim result.friendships == old friendships and result.sitting == Sitting {}
  claim has_had_a_week_off(old team, result.team)

  team.start_game()
  absences = Absences.new()
  hunches = Hunches.draw(edit rng)
  phase = Phase.choosing(offers.make(team, friendships, absences.available(), false, hunches))
  unit = rivals.next_unit(none, edit rng)
  puck = play.face_off(edit rng)
  Game { rival, team, friendships, absences, phase, unit, puck, rng, hunches }
}

// Starts the following week's game, with the same children and friendships.
pub fn Game.next(self, rival: Rival) -> Game {
  claim result.phase is :choosing(_) and result.goals_for == 0 and result.goals_against == 0
  claim result.friendships == @friendships and has_had_a_week_off(@team, result.team)
  claim result.sitting == Sitting {}

  Game.new(rival, copy @team, copy @friendships, @rng)
}

// Asks this child to sit in place of any other, or nobody to, and makes the offers again.
pub fn Game.sit(edit self, id: ChildId?) {
  require @phase is :choosing(_)
  claim never panics  // So there are always three groups, whoever is away and whoever sits.
  claim @phase is :choosing(_) and @sitting.asked() == id
  claim @sitting.fallback == (old @sitting).fallback

  // Nothing else changes: not the clock, the score, the opponents, the mishaps or the luck to come.
  claim identical(self, Game { ..old self, phase: @phase, sitting: @sitting })

  @make_offers(@sitting.asking(id, @team, @absences))
}

// Trying another child first makes no difference.
pub proof fn sitting_is_no_way_to_fish(game: Game, tried: ChildId?, id: ChildId?) {
  require game.phase is :choosing(_)
  claim identical(after_sitting(after_sitting(game, tried), id), after_sitting(game, id))
}

fn after_sitting(take game: Game, id: ChildId?) -> Game {
  require game.phase is :choosing(_)

  game.sit(id)
  game
}

// Sends one of the offered groups out.
pub fn Game.pick(edit self, choice: Choice) {
  require @phase is :choosing(_)
  claim old @phase is :choosing(three) and @phase == :playing(three[choice].line)
  claim @team == old @team and @shift_seconds == 0
  claim @sitting == old @sitting

  :choosing(three) = @phase else panic("it isn't a whistle")
  @phase = :playing(copy three[choice].line)
  @puck = play.face_off(edit @rng)
  @shift_seconds = 0
  @events.clear()
}

pub fn Game.play_second(edit self) {
  require @phase is :playing(_)

  // The five who were picked get the second, and nobody else does.
  claim old @phase is :playing(picked) and every id in 0..team_size {
    if picked.has(id) {
      has_played_a_second(old @team.children[id], @team.children[id])
    } else {
      has_rested(old @team.children[id], @team.children[id])
    }
  }

  claim @team.seconds_today == old @team.seconds_today + 1

  // The same child is asked to sit at the next whistle, and is the fallback if they're away.
  claim @sitting.asked() == (old @sitting).asked()
  claim if @phase is :choosing(_) {
    if @sitting.asked() is some(id) and @absences.mishap_of(id) is not none {
      @sitting.fallback == id
    } else {
      @sitting.fallback is none
    }
  }

  // They stay on until there's a whistle.
  claim if @phase is :playing(_) { @phase == old @phase }

  // The buzzer always stops play, and nothing else does in a shift's first seven seconds.
  claim @shift_seconds == old @shift_seconds + 1
  claim if @team.seconds_today % 300 == 0 {
    @phase is not :playing(_)
  } else {
    @shift_seconds >= 8 or @phase is :playing(_)
  }

  :playing(line) = copy @phase else panic("play has stopped")
  @shift_seconds += 1
  has_stopped = @move_puck(line)

  @team.play_second(line)
  is_buzzer = @team.seconds_today % period_seconds == 0
  if is_buzzer { @events.push(:buzzer(@team.seconds_today / period_seconds)) }

  if @team.seconds_today == game_seconds {
    @phase = :over
  } else if is_buzzer or has_stopped {
    if is_buzzer { @team.take_break(intermission_seconds) }
    @change_lines()
  }
}

// Plays on to the next whistle. If play has already stopped, it does nothing.
pub fn Game.finish_shift(edit self) {
  claim has_finished_shift(old self, self)
  claim @sitting.asked() == (old @sitting).asked()
  claim terminates

  while @phase is :playing(_) {
    invariant is_mid_shift(old self, self) or has_finished_shift(old self, self)
    decreases game_seconds - @team.seconds_today

    @play_second()
  }
}

spec fn is_mid_shift(was: Game, now: Game) -> Bool {
  was.phase is :playing(picked)
    and now.phase == was.phase
    and has_played_shift(was.team, picked, now.team)
}

// Play has stopped, and the five who were picked got all of the time that it took.
pub spec fn has_finished_shift(was: Game, now: Game) -> Bool {
  if was.phase is :playing(picked) {
    now.phase is not :playing(_)
      and now.team.seconds_today > was.team.seconds_today
      and has_played_shift(was.team, picked, now.team)
  } else {
    now.team == was.team and now.phase == was.phase
  }
}

pub fn Game.strength_of(self, line: Line) -> Strength { strength.of(line, @team, @friendships) }

pub fn Game.opposition(self) -> Strength { @rival.strength_of(@unit, @team.year) }

// Returns whether play has stopped.
fn Game.move_puck(edit self, line: Line) -> Bool {
  proved require @phase is :playing(_)

  before = copy @puck
  outcome = @puck.advance(@strength_of(line), @opposition(), @shift_seconds, edit @rng)
  carrier = line[before.carrier]
  match outcome {
    :play_on => {}
    :whistle(call) => @events.push(:whistle(call))
    :rebound | :frozen => {
      @events.push(if before.side is :us { :shot_for(carrier) } else { :shot_against })
      if outcome is :frozen { @events.push(:frozen) }
    }
    :goal if before.side is :us => @celebrate(carrier, before.passer.map(slot => line[slot]))
    :goal => {
      @goals_against += 1
      @events.push(:goal_against)
    }
  }

  outcome is not :play_on | :rebound
}

// Setting up a goal is how children become friends.
fn Game.celebrate(edit self, scorer: ChildId, passer: ChildId?) {
  proved require @phase is :playing(_)

  @goals_for += 1
  @events.push(:goal_for(scorer, passer))
  if passer is some(helper) and @friendships.befriend(scorer, helper) {
    @events.push(:new_friends(scorer, helper))
  }
}

fn Game.change_lines(edit self) {
  require @phase is :playing(_)
  claim never panics  // So there are always three groups, whoever is away.
  claim @phase is :choosing(_)

  if @absences.pass_whistle(edit @rng) is some(absence) {
    @events.push(:mishap(absence.id, absence.mishap))
  }

  @unit = rivals.next_unit(@unit, edit @rng)
  @hunches = Hunches.draw(edit @rng)
  @make_offers(@sitting.at_next_whistle(@team, @absences))
}

// The cards and who sits change together, so that a sitting child is never on one.
fn Game.make_offers(edit self, sitting: Sitting) {
  proved require @phase is not :over and sitting.is_settled(@team, @absences)

  candidates = sitting.candidates(@absences)
  is_leading = @goals_for > @goals_against
  @phase = :choosing(offers.make(@team, @friendships, candidates, is_leading, @hunches))
  @sitting = sitting
}
