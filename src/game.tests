fn new_game(seed: Int) -> Game {
  var rng = random.new(seed)
  friendships = Friendships.new(edit rng)
  Game.new(:lakers, Team.new(), friendships, rng)
}

// Plays to the end with random picks, and calls `check` with the game before and after each shift.
fn play_out(seed: Int, check: fn(Game, Line, Game)) -> Game {
  var game = new_game(seed), coach = random.stream(seed, 1)
  while copy game.phase is :choosing(three) {
    before = copy game
    choice = coach.below(3)
    game.pick(choice)
    game.finish_shift()
    check(before, three[choice].line, game)
  }

  game
}

test "a game is fifteen minutes, with a whistle at the end of each period" (seed: Int) {
  var stops: List<Int> = []
  game = play_out(seed, (_, _, after) => stops.push(after.team.seconds_today))
  expect game.phase is :over and stops.last() == 900
  expect stops.has(300) and stops.has(600)
  expect game.team.children.sum(each => each.seconds_today) == 4500
}

test "the five who were picked get the whole shift, and the others only rest" (seed: Int) {
  _ = play_out(seed, (before, line, after) => {
    seconds = after.team.seconds_today - before.team.seconds_today
    expect seconds == after.shift_seconds and seconds > 0
    for id, now in after.team.children {
      was = before.team.children[id]
      expect now.seconds_today == was.seconds_today + if line.has(id) { seconds } else { 0 }
      if not line.has(id) {
        expect now.tiredness <= was.tiredness and now.skills() == was.skills()
      }
    }
  })
}

test "the score is the goals that were announced, and a goal stops play" (seed: Int) {
  _ = play_out(seed, (before, line, after) => {
    ours = after.events.count(event => event is :goal_for(scorer, _) and line.has(scorer))
    theirs = after.events.count(event => event is :goal_against)
    expect after.goals_for == before.goals_for + ours
    expect after.goals_against == before.goals_against + theirs
    expect ours + theirs <= 1
  })
}

test "a child who has just had a mishap isn't offered" (seed: Int) {
  _ = play_out(seed, (_, _, after) => {
    for event in after.events {
      if event is :mishap(id, _) {
        expect after.phase is :choosing(three) and not three.any(offer => offer.line.has(id))
      }
    }
  })
}

test "setting up a goal makes a friend" {
  var made = 0
  for seed in 0..5 {
    _ = play_out(seed, (before, _, after) => {
      for event in after.events {
        :new_friends(a, b) = event else continue
        made += 1
        expect after.events.has(:goal_for(a, b))
        expect after.friendships.of(a).has(b) and not before.friendships.of(a).has(b)
      }
    })
  }

  expect made > 0
}

test "an intermission is worth 40 seconds of rest, and no other whistle is worth any" {
  var still_tired = 0
  for seed in 0..10 {
    _ = play_out(seed, (before, line, after) => {
      is_intermission = after.team.seconds_today is 300 | 600
      for id, now in after.team.children {
        var expected = copy before.team.children[id]
        for _ in before.team.seconds_today..after.team.seconds_today {
          if line.has(id) { expected.skate() } else { expected.rest(1) }
        }

        if is_intermission { expected.rest(40) }
        expect now.tiredness == expected.tiredness
        if is_intermission and now.tiredness > 0 { still_tired += 1 }
      }
    })
  }

  // Only a child who's still tired afterwards shows that the rest wasn't longer.
  expect still_tired > 0
}

test "the second group defends when the Gophers are ahead, and attacks when they're tied or behind" {
  var leads_seen = Set<Int>()
  for seed in 0..10 {
    _ = play_out(seed, (before, _, _) => {
      :choosing(three) = before.phase else panic("a shift starts with a choice")
      lead = before.goals_for - before.goals_against
      expect three[1].plan == if lead >= 1 { :defend } else { :attack }
      if before.goals_for > 0 { leads_seen.add(lead) }
    })
  }

  expect [-1, 0, 1].all(lead => leads_seen.has(lead))
}

test "a scorer and the passer become friends if each has room, and no other friendship changes" (
  seed: Int,
) {
  _ = play_out(seed, (before, _, after) => {
    var expected = roster.ids().map(id => Set.of(before.friendships.of(id)))
    for event in after.events {
      :goal_for(scorer, some(passer)) = event else continue
      if expected[scorer].size < 2 and expected[passer].size < 2 {
        expected[scorer].add(passer)
        expected[passer].add(scorer)
      }
    }

    expect roster.ids().map(id => Set.of(after.friendships.of(id))) == expected
  })
}

fn stops_play(event: Event) -> Bool {
  event is :goal_for(_, _) | :goal_against | :frozen | :whistle(_) | :buzzer(_)
}

test "play stops for a goal, a covered puck, the referee or the buzzer, and for nothing else" {
  var lengths = List<Int>()
  for seed in 0..40 {
    var game = new_game(seed)
    while game.phase is :choosing(_) {
      game.pick(0)
      while game.phase is :playing(_) {
        game.play_second()
        expect game.events.any(stops_play) == (game.phase is not :playing(_))
      }

      if game.team.seconds_today % 300 != 0 { lengths.push(game.shift_seconds) }
    }
  }

  // Only the buzzer ends a shift in under 8 seconds, and nothing else cuts a long one short.
  expect lengths.min() == 8 and lengths.any(seconds => seconds > 150)
}

test "the opponents who were coming out play the whole shift, and change at the whistle" (
  seed: Int,
) {
  var game = new_game(seed)
  while game.phase is :choosing(_) {
    (unit, shown) = (game.unit, game.opposition())
    game.pick(0)
    while game.phase is :playing(_) {
      expect game.unit == unit and game.opposition() == shown
      game.play_second()
    }

    if game.phase is not :over { expect game.unit != unit }
  }
}

test "a child is away only after a mishap that was announced, and for one to three whistles" {
  var lengths = Set<Int>()
  for seed in 0..20 {
    var missed = [0; team_size]
    _ = play_out(seed, (_, _, after) => {
      if after.phase is :over { return }
      for id in roster.ids() {
        is_away = not after.absences.available().has(id)
        is_announced = after.events.any(event => event is :mishap(who, _) and who == id)
        expect is_announced == (is_away and missed[id] == 0)
        if not is_away and missed[id] > 0 { lengths.add(missed[id]) }
        missed[id] = if is_away { missed[id] + 1 } else { 0 }
        expect missed[id] <= 3
      }
    })
  }

  expect lengths == Set.of([1, 2, 3])
}

test "each second is played at the strengths that the screen shows" (seed: Int, rival: Rival) {
  var game = new_game(seed).next(rival), coach = random.stream(seed, 1)
  while game.phase is :choosing(_) {
    game.pick(coach.below(3))
    while copy game.phase is :playing(line) {
      var puck = copy game.puck, rng = copy game.rng
      _ = puck.advance(game.strength_of(line), game.opposition(), game.shift_seconds + 1, edit rng)
      game.play_second()
      expect game.puck == puck
    }
  }
}

// Which of our children has the puck, if one does.
fn holder(game: Game, line: Line) -> ChildId? {
  if game.puck.side is :us { line[game.puck.carrier] } else { none }
}

test "a shot is credited to whoever had the puck, and a pass to the teammate who had it before" (
  seed: Int,
) {
  var game = new_game(seed)
  while game.phase is :choosing(_) {
    game.pick(0)
    expect game.puck.position == 0

    var passer: ChildId? = none
    while copy game.phase is :playing(line) {
      (shooter, told) = (holder(game, line), game.events.size)
      game.play_second()
      for event in game.events[told..] {
        match event {
          :goal_for(scorer, helper) => expect scorer == shooter and helper == passer
          :shot_for(child) => expect child == shooter
          :goal_against | :shot_against => expect shooter is none
          else => {}
        }
      }

      if holder(game, line) != shooter { passer = shooter }
    }
  }
}

// Plays a second game, so that today's times aren't the season's. It asks a child to sit at about a
// third of the whistles, and calls `check` with the game before and after each shift.
fn play_out_with_sitting(seed: Int, check: fn(Game, [Offer; 3], Game)) -> Game {
  var game = play_out(seed, (_, _, _) => {}).next(:kings), coach = random.stream(seed, 2)
  while game.phase is :choosing(_) {
    if coach.below(3) == 0 { game.sit(coach.choice(game.absences.available())) }
    before = copy game
    :choosing(three) = before.phase else panic("it's still a whistle")
    game.pick(coach.below(3))
    game.finish_shift()
    check(before, three, game)
  }

  game
}

test "a sitting child is on no card, and only rests" (seed: Int) {
  _ = play_out_with_sitting(seed, (before, three, after) => {
    (:granted(id) | :away(id)) = before.sitting.request else return
    expect not three.any(offer => offer.line.has(id))

    var expected = copy before.team.children[id]
    for _ in 0..after.shift_seconds { expected.rest(1) }
    if after.team.seconds_today is 300 | 600 { expected.rest(40) }
    expect after.team.children[id] == expected
  })
}

test "a child stays sitting, except when the first card needs them for having played least" {
  var needed = 0, sat_again = 0, sat_through_mishap = 0
  for seed in 0..40 {
    _ = play_out_with_sitting(seed, (before, three, after) => {
      expect after.sitting.asked() == before.sitting.asked()
      available = before.absences.available()
      today = before.team.children.map(child => child.seconds_today)
      season = before.team.children.map(child => child.seconds_this_season)
      var is_needed = false
      for times in [today, season] {
        least = available.filter(id => available.all(other => times[id] <= times[other]))
        expect least.any(id => three[0].line.has(id))
        if least.size == 1 and least[0] == before.sitting.asked() { is_needed = true }
      }

      id = before.sitting.asked() else return
      if available.has(id) {
        expect before.sitting.child() == if is_needed { none } else { id }
      } else if after.absences.available().has(id) and after.sitting.child() == id {
        sat_through_mishap += 1
      }

      if is_needed { needed += 1 }
      if is_needed and after.sitting.child() == id { sat_again += 1 }
    })
  }

  expect needed > 0 and sat_again > 0 and sat_through_mishap > 0
}

// Everything but who sits, and the cards.
fn expect_same_play(a: Game, b: Game) {
  expect a.team == b.team and a.friendships == b.friendships and a.absences == b.absences
  expect a.goals_for == b.goals_for and a.goals_against == b.goals_against
  expect a.unit == b.unit and a.puck == b.puck and a.events == b.events
  expect a.rng.stand_in() == b.rng.stand_in() and a.hunches == b.hunches
}

test "sitting changes only the cards, which depend on who sits and not on who was tried" (
  seed: Int,
  tried: ChildId?,
  id: ChildId?,
) {
  _ = play_out_with_sitting(seed, (before, _, _) => {
    var direct = copy before, roundabout = copy before
    direct.sit(id)
    expect_same_play(direct, before)

    roundabout.sit(tried)
    roundabout.sit(id)
    expect roundabout.phase == direct.phase and roundabout.sitting == direct.sitting

    roundabout.sit(before.sitting.asked())
    expect roundabout.phase == before.phase and roundabout.sitting == before.sitting
    expect_same_play(roundabout, before)
  })
}

test "a child who's left sitting changes nothing about the next whistle but its cards" (
  seed: Int,
  id: ChildId,
) {
  var game = new_game(seed)
  while game.phase is :choosing(_) {
    game.pick(0)
    var with_sitter = Game { ..game, sitting: Sitting { request: :refused(id) } }
    game.finish_shift()
    with_sitter.finish_shift()
    expect_same_play(with_sitter, game)
  }
}

test "each game starts with nobody sitting" {
  last = play_out_with_sitting(1, (_, _, _) => {})
  expect last.sitting.asked() is not none
  next = last.next(:elks)
  expect next.sitting.request is :nobody and next.sitting.fallback is none
}
