import ./coaches { play_shift }

fn offers_for(team: Team, available: [ChildId], is_leading: Bool, seed: Int) -> [Offer; 3] {
  var rng = random.new(seed)
  friendships = Friendships.new(edit rng)
  make(team, friendships, available, is_leading, Hunches.draw(edit rng))
}

test "the child with the least ice time is offered, even straight off the ice" (seed: Int) {
  var team = Team.new()
  play_shift(edit team, [0, 1, 2, 3, 4], 200)
  play_shift(edit team, [5, 6, 7, 8, 9], 200)
  team.take_break(200)
  play_shift(edit team, [6, 7, 8, 9, 10], 199)
  expect team.children[10].tiredness == 995
  expect offers_for(team, roster.ids(), false, seed)[0].line.has(10)
}

test "one group has both the least for the season and the least today" (seed: Int) {
  var team = Team.new()
  play_shift(edit team, [0, 1, 2, 3, 4], 900)
  play_shift(edit team, [5, 6, 7, 8, 9], 100)
  team.start_game()
  play_shift(edit team, [1, 2, 3, 4, 10], 10)
  play_shift(edit team, [5, 6, 7, 8, 9], 10)
  line = offers_for(team, roster.ids(), false, seed)[0].line
  expect line.has(10) and line.has(0)
}

test "a child who has had plenty isn't owed a turn just because a game is starting" (seed: Int) {
  var team = Team.new()
  play_shift(edit team, [0, 1, 2, 3, 4], 900)
  team.start_game()
  expect offers_for(team, roster.ids(), false, seed)[0].line.all(id => id >= 5)
}

test "with three away, the other eight still make three different groups" (
  seed: Int,
  is_leading: Bool,
) {
  var rng = random.new(seed)
  available = rng.sample(roster.ids(), 8)
  lines = offers_for(Team.new(), available, is_leading, seed).map(offer => offer.line.sorted())
  expect Set.of(lines).size == 3
  expect lines.all(line => line.all(id => available.has(id)))
}

test "with three away and one sitting, the other seven still make three different groups" (
  seed: Int,
  is_leading: Bool,
) {
  var rng = random.new(seed)
  left = rng.sample(roster.ids(), 7)
  lines = offers_for(Team.new(), left, is_leading, seed).map(offer => offer.line.sorted())
  expect Set.of(lines).size == 3
  expect lines.all(line => line.all(id => left.has(id)))
}

test "any child can be spared but one who's alone in having played least, this season or today" {
  var team = Team.new()
  expect roster.ids().all(id => can_spare(id, team, roster.ids()))
  play_shift(edit team, [0, 1, 2, 3, 4], 900)
  play_shift(edit team, [5, 6, 7, 8, 9], 100)
  team.start_game()
  play_shift(edit team, [1, 2, 3, 4, 10], 10)
  play_shift(edit team, [5, 6, 7, 8, 9], 10)
  expect roster.ids().filter(id => not can_spare(id, team, roster.ids())) == [0, 10]

  // A tie with a child who's away is no help.
  available: List<ChildId> = [0, 1, 2, 3, 4, 5, 6, 7]
  team.start_game()
  play_shift(edit team, [0, 1, 2, 3, 4], 10)
  play_shift(edit team, [0, 1, 2, 5, 6], 10)
  expect can_spare(7, team, roster.ids()) and not can_spare(7, team, available)
}

test "the strong group attacks until the team is ahead, and then defends" (seed: Int) {
  chasing = offers_for(Team.new(), roster.ids(), false, seed)[1]
  leading = offers_for(Team.new(), roster.ids(), true, seed)[1]
  expect chasing.plan is :attack and chasing.line.has(0) and chasing.line.has(1)
  expect leading.plan is :defend and leading.line.has(0) and leading.line.has(2)
}

test "a group that holds the lead defends better, and one that goes for a goal attacks better" {
  team = Team.new()
  var attack_given_up = 0, defence_gained = 0
  for seed in 0..50 {
    chasing =
      offers_for(team, roster.ids(), false, seed)[1].line.map(id => team.children[id].form())
    leading = offers_for(team, roster.ids(), true, seed)[1].line.map(id => team.children[id].form())
    attack_given_up += chasing.sum(form => form.attack) - leading.sum(form => form.attack)
    defence_gained += leading.sum(form => form.defence) - chasing.sum(form => form.defence)
  }

  expect attack_given_up > 0 and defence_gained > 0
}

test "the pals include a pair of friends" (seed: Int) {
  var rng = random.new(seed)
  friendships = Friendships.new(edit rng)
  pals = make(Team.new(), friendships, roster.ids(), false, Hunches.draw(edit rng))[2]
  expect friendships.count_pairs_in(pals.line) >= 1
}

test "the pals include a pair of friends, whoever has played and whoever is away" (seed: Int) {
  var team = Team.new(), rng = random.new(seed)
  friendships = Friendships.new(edit rng)
  for _ in 0..3 {
    play_shift(edit team, Line(rng.sample(roster.ids(), 5)), rng.between(1, 300))
    available = rng.sample(roster.ids(), rng.between(8, 11))
    pals = make(team, friendships, available, false, Hunches.draw(edit rng))[2].line
    expect pals.any(id => friendships.of(id).any(friend => pals.has(friend)))
  }
}

test "the pals include a pair of friends when one of every pair is worn out" {
  var team = Team.new(), rng = random.new(1)
  friendships = Friendships.new(edit rng)
  one_of_each = roster.ids().filter(id => friendships.of(id).any(friend => friend > id))
  play_shift(edit team, Line(one_of_each), 600)
  pals = make(team, friendships, roster.ids(), false, Hunches.draw(edit rng))[2]
  expect friendships.count_pairs_in(pals.line) >= 1
}
