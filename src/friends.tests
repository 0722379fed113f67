test "all but one of the children start with a friend" (seed: Int) {
  var rng = random.new(seed)
  friendships = Friendships.new(edit rng)
  expect roster.ids().count(id => friendships.of(id).size == 1) == 10
  expect roster.ids().count(id => friendships.of(id).is_empty()) == 1
}

test "a friendship counts only when both children are in the group" {
  var friendships = Friendships {}
  expect friendships.befriend(0, 1) and friendships.befriend(2, 0)
  expect friendships.count_pairs_in([0, 1, 2]) == 2 and friendships.count_pairs_in([1, 2]) == 0
  expect friendships.among(0, [0, 2, 3]) == [2]
}

test "friendship goes both ways, between two children, twice each at most" (
  meetings: List<(ChildId, ChildId)>,
) {
  var friendships = Friendships {}
  for (a, b) in meetings { _ = friendships.befriend(a, b) }
  for id in roster.ids() {
    friends = friendships.of(id)
    expect friends.size <= 2 and Set.of(friends).size == friends.size and not friends.has(id)
    expect friends.all(friend => friendships.of(friend).has(id))
  }
}

fn next_year(
  meetings: [(ChildId, ChildId)],
  leaving: [ChildId],
  seed: Int,
) -> (Friendships, Friendships) {
  var was = Friendships {}, rng = random.new(seed)
  for (a, b) in meetings { _ = was.befriend(a, b) }
  now = was.next_year(roster.ids().filter(id => not leaving.has(id)), edit rng)
  (was, now)
}

test "returning children keep their friends, and those with none are paired with each other" (
  meetings: List<(ChildId, ChildId)>,
  leaving: List<ChildId>,
  seed: Int,
) {
  (was, now) = next_year(meetings, leaving, seed)
  for id in roster.ids() {
    kept = was.of(id).filter(friend => not leaving.has(id) and not leaving.has(friend))
    if kept.is_empty() { expect now.of(id).size <= 1 } else { expect now.of(id) == kept }
  }

  expect roster.ids().count(id => now.of(id).is_empty()) <= 1
}

test "in a later year, two friends can still go on whichever three children are away" (
  meetings: List<(ChildId, ChildId)>,
  leaving: List<ChildId>,
  seed: Int,
) {
  (_, now) = next_year(meetings, leaving, seed)
  for a in 0..11 {
    for b in 0..a {
      for c in 0..b {
        expect now.count_pairs_in(roster.ids().filter(id => id != a and id != b and id != c)) > 0
      }
    }
  }
}
