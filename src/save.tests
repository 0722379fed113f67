import random
import ./app { App }
import ./coaches { Coach, after_shifts }
import ./roster { ChildId }

// Generators can't be compared, but if they differed, the next shift would show it.
fn expect_same(a: Career, b: Career) {
  expect a.seed == b.seed and a.page == b.page and a.years() == b.years()
  expect a.children_who_quit == b.children_who_quit and a.best() == b.best()
  (x, y) = (a.season.game, b.season.game)
  expect x.team == y.team and x.friendships == y.friendships and x.absences == y.absences
  expect x.phase == y.phase and x.unit == y.unit and x.events == y.events
  expect x.sitting == y.sitting
  expect a.season.report() == b.season.report()
}

test "a career that's resumed on every page, and during shifts, goes as it does in one go" (
  seed: Int,
  best: Int?,
) {
  set_time_limit(5m)
  var straight = Career.new(seed, best), resumed = Career.new(seed, best), rng = random.new(seed)
  while straight.page is not :career {
    if straight.season.game.phase is :choosing(_) {
      choice = rng.below(3)
      straight.pick(choice)
      while straight.season.game.phase is :playing(_) { straight.play_second() }

      // Each resume plays the whole career again, so this stops in only some of the shifts.
      resumed.pick(choice)
      resumed.play_second()
      if rng.below(50) == 0 { resumed = decode(encode(resumed)) } else { resumed.finish_shift() }
    } else {
      straight.go_on()
      resumed.go_on()
      resumed = decode(encode(resumed))
    }

    expect_same(straight, resumed)
  }
}

test "a career that's resumed with a child sitting goes as it does in one go" (seed: Int) {
  set_time_limit(120s)
  var straight = Career.new(seed), resumed = Career.new(seed), rng = random.new(seed)
  while straight.season.game_number() < 3 {
    if straight.season.game.phase is :over {
      straight.go_on()
      resumed.go_on()
    }

    for _ in 0..rng.below(3) {
      id = if rng.chance(0.2) {
        none
      } else {
        rng.choice(straight.season.game.absences.available())
      }

      straight.sit(id)
      resumed.sit(id)
    }

    if rng.below(4) == 0 { resumed = decode(encode(resumed)) }
    expect_same(straight, resumed)

    choice = rng.below(3)
    expect straight.replay(:pick(choice)) and resumed.replay(:pick(choice))
  }
}

test "a save doesn't grow with changes of mind" {
  var once = after_shifts(8), dithered = after_shifts(8)
  for i in 0..100 {
    dithered.sit(if i % 3 == 0 { none } else { ChildId(i % 11) })
  }

  once.sit(2)
  dithered.sit(2)
  expect encode(dithered) == encode(once)
}

test "a save that's cut short, added to, or changed in any bit is refused" {
  saved = encode(after_shifts(8))
  for size in 0..saved.size { expect decode(saved[..size]) fails Flaw(_) }
  expect decode(saved + [0]) fails Flaw.damaged
  for bit in 0..8 * saved.size {
    var changed = copy saved
    changed[bit / 8] ^= u8(1 << (bit % 8))
    expect decode(changed) fails Flaw(_)
  }
}

test "a shopping list isn't a save" {
  expect decode(each("", "eggs\nmilk\nhockey tape\n")) fails Flaw.not_a_save
}

test "moves that can't be made are refused, even with the right checksum" {
  var app = App.new(2, :not_wanted)
  Coach.dutiful.finish_career(edit app)
  app.go_on()
  over = app.career.moves
  moves: List<Move> =
    each([:go_on], List.filled(200, :pick(0)), over + [:go_on], over + [:pick(0)], over + [:sit(0)])
  contents = concat([heading, bytes.encode(Save { seed: 2, moves, earlier_best: none })])
  expect decode(concat([contents, checksum(contents)])) fails Flaw.damaged
}

// The first release that saved wrote this, one shift into year 3.
const year_3_save: [u8] = embed "golden/year_3.save"

test "an old save opens with the career that it was written with" {
  career = decode(year_3_save)
  expect career.seed == 73 and career.earlier_best == 250
  expect career.season.year() == 3 and career.total() == 108
}

test "there's room for a career with a whistle every 8 seconds, and a child sat down at each" {
  whistles = 15 * 3 * 38
  sitter: ChildId? = each(none, 10)
  moves = List.filled(whistles, Move.sit(sitter))
    + List.filled(whistles, Move.pick(2))
    + List.filled(20, Move.go_on)
  save = Save { seed: Int.min_value(), moves, earlier_best: 300 }
  expect heading.size + bytes.encode(save).size + checksum_size <= max_bytes
}
