import ./rivals { Rival }

// Five games in which every child has these times.
fn games(seconds: [Size; 5]) -> List<Report> {
  List.filled_by(5, i => Report {
    rival: Rival.all[i],
    goals_for: 0,
    goals_against: 0,
    seconds: [seconds[i]; 11],
  })
}

test "a child who played 2:44 in any game quits, and one who played 2:45 comes back" {
  var seconds: [Size; 5] = [409; 5]
  (game, year) = (each(0..5), each(1, 2))
  seconds[game] = 165
  expect of(6, "Noah", year, games(seconds)) is none

  seconds[game] = 164
  departure = of(6, "Noah", year, games(seconds))
  expect departure == :quits(ShortGame { id: 6, seconds: 164, rival: Rival.all[game] })
  expect departure?.newcomers_talent() == Skills { attack: 10, defence: 10 }
}

test "quitting is put down to the shortest game, and a tie goes to the earliest" {
  expect of(10, "Pip", 1, games([100, 409, 20, 20, 164]))
    == :quits(ShortGame { id: 10, seconds: 20, rival: :lakers })
}

test "three children move up after each year, however little they played" {
  (year, first) = each((1, 0), (2, 3))
  (place, attack, defence) = each((0, 50, 20), (1, 20, 50), (2, 20, 20))
  id = first + place
  departure = of(id, roster.name(id, 1), year, games([each(0, 409); 5]))
  expect departure == :moves_up(Skills { attack, defence })
  expect departure?.newcomers_talent() == Skills { attack, defence }
}

test "Kiran quits after a short game in year 1, and whoever takes the place doesn't move up" {
  expect of(3, "Kiran", 1, games([409; 5])) is none
  expect of(3, "Kiran", 1, games([0; 5])) is some(:quits(_))
  expect of(3, "Kai", 2, games([409; 5])) is none
  expect of(3, "Kai", 2, games([0; 5])) is some(:quits(_))
}
