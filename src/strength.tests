import random

test "a line is as good as its children are on average, and 3 better for each pair of friends" (
  seed: Int,
) {
  var rng = random.new(seed)
  friendships = Friendships.new(edit rng)
  line: Line = [0, 1, 2, 3, 4]
  pairs = line.count(id => friendships.of(id).any(friend => line.has(friend))) / 2
  expect of(line, Team.new(), friendships)
    == Strength { attack: 65 + 3 * pairs, defence: 52 + 3 * pairs }
}
