// The team's books: who has been on the ice, and for how long.
import ./child { Child, Skills }
import ./roster { ChildId, Year, team_size, year_count }

pub const line_size = 5

// Five different children, who go on together.
pub type Line = List<ChildId>
  where it.size == line_size and every i in 0..it.size {
    every j in 0..i { it[i] != it[j] }
  }

pub type Team {
  pub readonly year: Year = 1,
  pub readonly children: [Child; team_size],
  // These are seconds of play. The game clock is read from the first.
  pub readonly seconds_today: Size = 0,
  pub readonly seconds_this_season: Size = 0,
}
  // The skaters' recorded seconds always total five times the seconds played.
  claim @children.sum(each => each.seconds_today) == 5 * @seconds_today
  claim @children.sum(each => each.seconds_this_season) == 5 * @seconds_this_season
  // So a name tells which child it is, and a later newcomer's can't be anyone's yet.
  claim every id in 0..team_size {
    any joined in 1..=@year { @children[id].name == roster.name(id, joined) }
  }

pub fn Team.new() -> Team { Team { children: roster.children() } }

// Next fall's team. `newcomers` has the talent of whoever takes each place that's been left.
pub fn Team.next_year(self, newcomers: [Skills?; team_size]) -> Team {
  require @year < year_count
  claim result.year == @year + 1
  claim every id in 0..team_size { result.children[id].seconds_this_season == 0 }
  claim every id in 0..team_size {
    if newcomers[id] is some(talent) {
      has_left(@children[id], result) and result.children[id].skills() == talent
    } else {
      has_returned(@children[id], result.children[id])
    }
  }

  year = @year + 1
  var children = copy @children
  for id in 0..team_size {
    children[id] = if newcomers[id] is some(talent) {
      Child.new(roster.name(id, year), talent)
    } else {
      @children[id].next_year()
    }
  }

  Team { year, children }
}

// Plays one second with `line` on the ice, and everyone else on the bench.
pub fn Team.play_second(edit self, line: Line) {
  claim @seconds_today == old @seconds_today + 1
  claim @seconds_this_season == old @seconds_this_season + 1
  claim every id in 0..team_size {
    if line.has(id) {
      has_played_a_second(old @children[id], @children[id])
    } else {
      has_rested(old @children[id], @children[id])
    }
  }

  for id in 0..team_size {
    invariant @children.sum(each => each.seconds_today) == 5 * @seconds_today
    invariant @children.sum(each => each.seconds_this_season) == 5 * @seconds_this_season
    invariant every each in 0..team_size { has_rested(old @children[each], @children[each]) }

    if not line.has(id) { @children[id].rest(1) }
  }

  for at, id in line {
    invariant @children.sum(each => each.seconds_today) == 5 * @seconds_today + at
    invariant @children.sum(each => each.seconds_this_season) == 5 * @seconds_this_season + at
    invariant every each in 0..team_size {
      if line[..at].has(each) {
        has_played_a_second(old @children[each], @children[each])
      } else {
        has_rested(old @children[each], @children[each])
      }
    }

    @children[id].skate()
  }

  @seconds_today += 1
  @seconds_this_season += 1
}

// Rests everyone while the clock is stopped.
pub fn Team.take_break(edit self, seconds: Size) {
  claim every id in 0..team_size { has_rested(old @children[id], @children[id]) }

  for edit each in @children { each.rest(seconds) }
}

pub fn Team.start_game(edit self) {
  claim has_had_a_week_off(old self, self)

  for edit each in @children { each.start_game() }
  @seconds_today = 0
}

// The child is in no place on this team.
pub spec fn has_left(was: Child, team: Team) -> Bool {
  every now in team.children { now.name != was.name }
}

pub spec fn has_returned(was: Child, now: Child) -> Bool {
  now.name == was.name and now.talent == was.talent and now.seconds_in_all == was.seconds_in_all
}

// Everyone is fresh and has yet to play today, and nothing else about them has changed.
pub spec fn has_had_a_week_off(was: Team, now: Team) -> Bool {
  every id in 0..team_size {
    now.children[id].tiredness == 0
      and now.children[id].seconds_today == 0
      and now.children[id].seconds_this_season == was.children[id].seconds_this_season
      and is_same_child(was.children[id], now.children[id])
  }
}

// Each child in `line` was credited with every second that went by, and the others only rested.
pub spec fn has_played_shift(was: Team, line: Line, now: Team) -> Bool {
  seconds = now.seconds_today - was.seconds_today
  seconds >= 0 and every id in 0..team_size {
    if line.has(id) {
      has_played(was.children[id], seconds, now.children[id])
    } else {
      has_rested(was.children[id], now.children[id])
    }
  }
}

spec fn has_played(was: Child, seconds: Int, now: Child) -> Bool {
  now.seconds_today == was.seconds_today + seconds
    and now.seconds_this_season == was.seconds_this_season + seconds
    and is_same_child(was, now)
}

pub spec fn has_played_a_second(was: Child, now: Child) -> Bool { has_played(was, 1, now) }

// The child is no more tired, has been credited with no ice time, and so has learned nothing.
pub spec fn has_rested(was: Child, now: Child) -> Bool {
  now.tiredness <= was.tiredness
    and now.seconds_today == was.seconds_today
    and now.seconds_this_season == was.seconds_this_season
    and is_same_child(was, now)
}

// With the same time this season, these two would have the same skills.
spec fn is_same_child(was: Child, now: Child) -> Bool {
  now.name == was.name
    and now.talent == was.talent
    and now.seconds_in_all - now.seconds_this_season == was.seconds_in_all - was.seconds_this_season
}
