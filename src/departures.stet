// Who leaves the team at the end of a year, and who takes their place.
import ./child { Skills }
import ./roster { ChildId, Year }
import ./scoring { Report, ShortGame, promised_seconds }

// A child who moves up is replaced by one with this talent, and one who quits had this game.
pub type Departure = moves_up(Skills) | quits(ShortGame)

const beginner = Skills { attack: 10, defence: 10 }

// This goes by name, since a newcomer in the same place is too young to move up.
table talent_after_moving_up(year: Year, name: Str) -> Skills? {
  1 | "Maya"  => Skills { attack: 50, defence: 20 }
  1 | "Owen"  => Skills { attack: 20, defence: 50 }
  1 | "Tess"  => Skills { attack: 20, defence: 20 }
  2 | "Kiran" => Skills { attack: 50, defence: 20 }
  2 | "Dez"   => Skills { attack: 20, defence: 50 }
  2 | "Lucie" => Skills { attack: 20, defence: 20 }
  _ | _       => none
}

// Why this child leaves after a year with these games, or none if they'll be back.
pub fn of(id: ChildId, name: Str, year: Year, reports: [Report]) -> Departure? {
  claim (result is some(:moves_up(_))) == is_too_old(name, year)
  claim (result is some(:quits(_))) == (was_benched(id, reports) and not is_too_old(name, year))

  if talent_after_moving_up(year, name) is some(talent) { return :moves_up(talent) }
  shortest = try reports.min_by(report => report.seconds[id])
  if shortest.seconds[id] >= promised_seconds { return none }
  :quits(ShortGame { id, seconds: shortest.seconds[id], rival: shortest.rival })
}

pub fn Departure.newcomers_talent(self) -> Skills {
  match self {
    :moves_up(talent) => talent
    :quits(_) => beginner
  }
}

pub spec fn is_too_old(name: Str, year: Year) -> Bool {
  (year == 1 and (name == "Maya" or name == "Owen" or name == "Tess"))
    or (year == 2 and (name == "Kiran" or name == "Dez" or name == "Lucie"))
}

// In one of these games, the child played less than 2:45.
pub spec fn was_benched(id: ChildId, reports: [Report]) -> Bool {
  any report in reports { report.seconds[id] < 165 }
}
