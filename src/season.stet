// A season: one game against each rival, with the same children throughout.
import random { Rng }
import ./child { Skills }
import ./departures { Departure, is_too_old, was_benched }
import ./friends { Friendships }
import ./game { Game }
import ./rivals { Rival }
import ./roster { ChildId, Year, team_size, year_count }
import ./scoring { Report }
import ./team { Team, has_had_a_week_off, has_left }

pub const game_count = Rival.all.size

pub type Season {
  // The game that's being played, or that has just ended.
  pub game: Game,
  earlier: List<Report> = [],
}

// The same seed and the same picks give the same season.
pub fn Season.new(seed: Int) -> Season {
  var rng = random.new(seed)
  friendships = Friendships.new(edit rng)
  Season { game: Game.new(Rival.all[0], Team.new(), friendships, rng) }
}

// The following year's season, with the children who come back and the newcomers.
pub fn Season.next_year(self, take rng: Rng) -> Season {
  require @is_over() and @year() < year_count
  claim result.year() == @year() + 1 and result.reports().is_empty()
  claim every now in result.game.team.children {
    now.seconds_this_season == 0 and now.tiredness == 0
  }

  // A child who was benched, or is too old, is gone. Any other is back, exactly as good as before.
  claim every id, was in @game.team.children {
    now = result.game.team.children[id]
    if was_benched(id, @reports()) or is_too_old(was.name, @year()) {
      has_left(was, result.game.team)
    } else {
      now.name == was.name and now.skills() == was.skills()
    }
  }

  var newcomers: [Skills?; team_size] = [none; team_size]
  spec reports = @reports()
  for id in 0..team_size {
    invariant every done in 0..id {
      (newcomers[done] is not none)
        == (was_benched(done, reports) or is_too_old(@game.team.children[done].name, @year()))
    }

    newcomers[id] = @departure(id)?.newcomers_talent()
  }

  returning = roster.ids().filter(id => newcomers[id] is none)
  friendships = @game.friendships.next_year(returning, edit rng)
  Season { game: Game.new(Rival.all[0], @game.team.next_year(newcomers), friendships, rng) }
}

// Why this child leaves once the season is over, or none if they'll be back.
pub fn Season.departure(self, id: ChildId) -> Departure? {
  departures.of(id, @game.team.children[id].name, @year(), @reports())
}

pub fn Season.year(self) -> Year { @game.team.year }

pub fn Season.is_over(self) -> Bool { @game.phase is :over and @next_rival() is none }

// Counts from 1.
pub fn Season.game_number(self) -> Int { @earlier.size + 1 }

pub fn Season.next_rival(self) -> Rival? { Rival.all.get(@game_number()) }

pub fn Season.start_next_game(edit self) {
  require @game.phase is :over

  // Everyone comes back fresh, no better or worse, and still friends, to a game that hasn't begun.
  claim has_had_a_week_off((old @game).team, @game.team)
  claim @game.friendships == (old @game).friendships
  claim @game.phase is :choosing(_) and @game.goals_for == 0 and @game.goals_against == 0

  rival = @next_rival() else panic("the season is over")
  @earlier.push(@report())
  @game = @game.next(rival)
}

// How the current game has gone so far.
pub fn Season.report(self) -> Report {
  var seconds: [Size; team_size] = [0; team_size]
  for id, child in @game.team.children { seconds[id] = child.seconds_today }
  Report {
    rival: @game.rival,
    goals_for: @game.goals_for,
    goals_against: @game.goals_against,
    seconds,
  }
}

// The games that are finished.
pub fn Season.reports(self) -> List<Report> {
  if @game.phase is :over { @earlier + [@report()] } else { @earlier }
}
