import random
import ./coaches { Coach }

fn after_shifts_of_1(seed: Int, count: Size) -> Career {
  var career = Career.new(seed)
  for _ in 0..count {
    career.pick(0)
    career.finish_shift()
  }

  career
}

fn finished(seed: Int, coach: Coach) -> Career {
  var career = Career.new(seed, 250)
  coach.play_up_to(3, edit career)
  coach.play_year(edit career)
  career.go_on()
  career.go_on()
  career
}

// Generators can't be compared, but if they differed, the next shift would show it.
fn expect_same(a: Career, b: Career) {
  expect a.seed == b.seed and a.page == b.page and a.years() == b.years()
  expect a.children_who_quit == b.children_who_quit and a.best() == b.best()
  (x, y) = (a.season.game, b.season.game)
  expect x.team == y.team and x.friendships == y.friendships and x.absences == y.absences
  expect x.phase == y.phase and x.unit == y.unit and x.events == y.events
  expect a.season.report() == b.season.report()
}

test "a career that's resumed on every page, and during shifts, goes as it does in one sitting" (
  seed: Int,
  best: Int?,
) {
  set_time_limit(5m)
  var sitting = Career.new(seed, best), resumed = Career.new(seed, best), rng = random.new(seed)
  while sitting.page is not :career {
    if sitting.season.game.phase is :choosing(_) {
      choice = rng.below(3)
      sitting.pick(choice)
      while sitting.season.game.phase is :playing(_) { sitting.play_second() }

      // Each resume plays the whole career again, so this stops in only some of the shifts.
      resumed.pick(choice)
      resumed.play_second()
      if rng.below(50) == 0 { resumed = decode(encode(resumed)) } else { resumed.finish_shift() }
    } else {
      sitting.go_on()
      resumed.go_on()
      resumed = decode(encode(resumed))
    }

    expect_same(sitting, resumed)
  }
}

test "a save that's cut short, added to, or changed in any bit is refused" {
  saved = encode(after_shifts_of_1(7, 8))
  for size in 0..saved.size { expect decode(saved[..size]) fails Unreadable(_) }
  expect decode(saved + [0]) fails Unreadable.damaged
  for bit in 0..8 * saved.size {
    var changed = copy saved
    changed[bit / 8] ^= u8(1 << (bit % 8))
    expect decode(changed) fails Unreadable(_)
  }
}

test "a shopping list isn't a save" {
  expect decode(each("", "eggs\nmilk\nhockey tape\n")) fails Unreadable.not_a_save
}

test "moves that can't be made are refused, even with the right checksum" {
  over = finished(2, :dutiful).moves
  moves: List<Move> = each([:go_on], List.filled(200, :pick(0)), over + [:go_on], over + [:pick(0)])
  contents = concat([heading, bytes.encode(Save { seed: 2, moves, earlier_best: none })])
  expect decode(concat([contents, checksum(contents)])) fails Unreadable.damaged
}

// The first release that saved wrote this, one shift into year 3.
const old_save: [u8] = embed "golden/year_3.save"

test "an old save opens with the career that it was written with" {
  career = decode(old_save)
  expect career.seed == 73 and career.earlier_best == 250
  expect career.season.year() == 3 and career.total() == 108
}

test "there's room for a career with a whistle every 8 seconds" {
  moves = List.filled(15 * 3 * 38, Move.pick(2)) + List.filled(20, Move.go_on)
  save = Save { seed: Int.min_value(), moves, earlier_best: 300 }
  expect heading.size + bytes.encode(save).size + checksum_size <= max_bytes
}
