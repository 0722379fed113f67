test "all but one of the children start with a friend" (seed: Int) {
  var rng = random.new(seed)
  friendships = Friendships.new(edit rng)
  expect roster.ids().count(id => friendships.of(id).size == 1) == 10
  expect roster.ids().count(id => friendships.of(id).is_empty()) == 1
}

test "a friendship counts only when both children are in the group" {
  var friendships = Friendships {}
  expect friendships.befriend(0, 1) and friendships.befriend(2, 0)
  expect friendships.count_pairs_in([0, 1, 2]) == 2 and friendships.count_pairs_in([1, 2]) == 0
  expect friendships.among(0, [0, 2, 3]) == [2]
}

test "friendship goes both ways, between two children, twice each at most" (
  meetings: List<(ChildId, ChildId)>,
) {
  var friendships = Friendships {}
  for (a, b) in meetings { _ = friendships.befriend(a, b) }
  for id in roster.ids() {
    friends = friendships.of(id)
    expect friends.size <= 2 and Set.of(friends).size == friends.size and not friends.has(id)
    expect friends.all(friend => friendships.of(friend).has(id))
  }
}
