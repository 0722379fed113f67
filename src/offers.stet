// The three groups that the coach chooses from at a whistle.
import random { Rng }
import ./child { Child }
import ./friends { Friendships }
import ./roster { ChildId, team_size }
import ./team { Line, Team, line_size }

// The idea behind a group.
pub table Plan | title: Str {
  owed         | "Owed a turn"
  attack       | "Go for a goal"
  defend       | "Hold the lead"
  pals         | "Pals"
}

pub data Offer { plan: Plan, line: Line }

type Hunch = Int where 0 <= it < 100

// All of the luck in a whistle's offers: a hunch about each child, for each of the three groups.
// Without these, the same few groups would come up all season.
pub type Hunches { by_group: [[Hunch; team_size]; 3] }

pub fn Hunches.draw(edit rng: Rng) -> Hunches {
  var by_group: [[Hunch; team_size]; 3] = [[0; team_size]; 3]
  for edit group in by_group {
    for edit hunch in group { hunch = rng.below(100) }
  }

  Hunches { by_group }
}

pub fn make(
  team: Team,
  friendships: Friendships,
  available: [ChildId],
  is_leading: Bool,
  hunches: Hunches,
) -> [Offer; 3] {
  proved require are_enough(available)
  claim are_fair(result, team, available)
  claim result[1].plan == if is_leading { :defend } else { :attack }
  claim has_pals(result[2].line, friendships, available)
  claim never panics
  claim terminates

  // Each count breaks ties in the other. At the opening faceoff, everyone is level for today.
  children = team.children
  var most_owed: List<ChildId> = []
  most_owed.push_unique(
    least(available, id => (children[id].seconds_this_season, children[id].seconds_today))
  )
  most_owed.push_unique(
    least(available, id => (children[id].seconds_today, children[id].seconds_this_season))
  )

  bench = Bench { team, friendships, available }
  first = bench.fill(:owed, most_owed, [], hunches.by_group[0])
  plan: Plan = if is_leading { :defend } else { :attack }
  second = bench.fill(plan, [], [first.line], hunches.by_group[1])
  third = bench.fill(:pals, bench.best_pals(), [first.line, second.line], hunches.by_group[2])
  [first, second, third]
}

// Whether the first group can do without this child.
pub fn can_spare(id: ChildId, team: Team, available: [ChildId]) -> Bool {
  claim result == not has_played_least_alone(id, team, available)

  child = team.children[id]
  others = available.filter(other => other != id)
  others.any(other => team.children[other].seconds_this_season <= child.seconds_this_season)
    and others.any(other => team.children[other].seconds_today <= child.seconds_today)
}

// Everyone else who's available has played more this season, or everyone has today.
pub spec fn has_played_least_alone(id: ChildId, team: Team, available: [ChildId]) -> Bool {
  (every other in available {
    other == id or team.children[other].seconds_this_season > team.children[id].seconds_this_season
  })
    or (every other in available {
      other == id or team.children[other].seconds_today > team.children[id].seconds_today
    })
}

// What every whistle's offers promise. If several children tie for the least, one of them will do.
pub spec fn are_fair(offers: [Offer; 3], team: Team, available: [ChildId]) -> Bool {
  (any id in offers[0].line {
    every other in available {
      team.children[id].seconds_this_season <= team.children[other].seconds_this_season
    }
  })
    and (any id in offers[0].line {
      every other in available {
        team.children[id].seconds_today <= team.children[other].seconds_today
      }
    })
    and (every offer in offers {
      every id in offer.line { available.has(id) }
    })
    and differ(offers[0].line, offers[1].line)
    and differ(offers[0].line, offers[2].line)
    and differ(offers[1].line, offers[2].line)
}

// The line has a pair of friends in it, unless no two friends can both go on.
pub spec fn has_pals(line: [ChildId], friendships: Friendships, available: [ChildId]) -> Bool {
  friendships.has_pair_in(line) or not friendships.has_pair_in(available)
}

spec fn are_enough(available: [ChildId]) -> Bool { available.size >= 7 and are_distinct(available) }

spec fn differ(a: [ChildId], b: [ChildId]) -> Bool {
  any id in a { not b.has(id) }
}

spec fn are_distinct(ids: [ChildId]) -> Bool {
  every i in 0..ids.size {
    every j in 0..i { ids[i] != ids[j] }
  }
}

fn least(available: [ChildId], seconds: fn(ChildId) -> (Int, Int)) -> ChildId {
  available.min_by(seconds) else panic("at least seven children can always go on")
}

type Bench { team: read Team, friendships: read Friendships, available: [ChildId] }

// The two friends to build a group around, or nobody if no two can both go on. Left to their
// appeal, a friend who's tired enough would lose the place to a stranger.
fn Bench.best_pals(self) -> List<ChildId> {
  pairs = @friendships.pairs_in(@available)
  best = pairs.max_by(((a, b)) => [a, b].sum(id => appeal(:pals, @team.children[id], 1)))
  (a, b) = best else return []
  [a, b]
}

// Adds the children who best suit the plan to `chosen`, one at a time, until there are five. It
// passes over a child who would complete one of the lines that are `taken`.
fn Bench.fill(
  self,
  plan: Plan,
  chosen: [ChildId],
  taken: [Line],
  hunches: [Hunch; team_size],
) -> Offer {
  proved require chosen.size < line_size and are_distinct(chosen)
  proved require are_enough(@available) and taken.size <= 2
  claim result.plan == plan
  claim every id in chosen { result.line.has(id) }
  claim every id in result.line { chosen.has(id) or @available.has(id) }
  claim every other in taken { differ(other, result.line) }

  var line = copy chosen
  while line.size < line_size {
    // So the check in `Line(line)` never fails.
    invariant line.size <= line_size and are_distinct(line)

    proof someone_can_be_added(@available, line, taken)
    best = @available
      .filter(id => not line.has(id) and not taken.any(other => completes(id, line, other)))
      .max_by(
        id => hunches[id] + appeal(plan, @team.children[id], @friendships.among(id, line).size)
      )
    line.push(best else panic("seven children can always make three different lines"))
  }

  Offer { plan, line: Line(line) }
}

fn completes(id: ChildId, group: [ChildId], line: Line) -> Bool {
  line.all(member => member == id or group.has(member))
}

// A group that's short rules out its own children, who are at most four, and at most one more for
// each line that's taken. That leaves at least one of the seven.
proof fn someone_can_be_added(available: [ChildId], group: [ChildId], taken: [Line]) {
  require are_enough(available), group.size < line_size, taken.size <= 2
  claim any id in available {
    not group.has(id) and every other in taken { not completes(id, group, other) }
  }

  prove every other in taken {
    any id in other { not group.has(id) }
  } by {
    if every id in other { group.has(id) } { pigeonhole(other, id => id, group) }
  }

  ruled_out = group + taken.map(other => other.first_where(id => not group.has(id)) else 0)
  if every id in available { ruled_out.has(id) } { pigeonhole(available, id => id, ruled_out) }
}

// How well a child suits a plan, on a scale where a hunch is worth up to 100.
fn appeal(plan: Plan, child: Child, friends_in_line: Size) -> Int {
  form = child.form()
  match plan {
    :owed => -2 * (child.seconds_this_season + child.seconds_today) - child.tiredness / 2
    :attack => 8 * form.attack + 3 * form.defence + 60 * friends_in_line
    :defend => 3 * form.attack + 8 * form.defence + 60 * friends_in_line
    :pals => 300 * friends_in_line - child.tiredness / 4 - child.seconds_today / 4
  }
}
