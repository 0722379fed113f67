// The small mishaps that keep a child off the ice for a few whistles.
import random { Rng }
import ./roster { ChildId, team_size }

const max_away = 3
const max_whistles_away = 3
const chance_per_whistle = 0.16

pub table Mishap | label: Str  | story: Str {
  lace           | "lace"      | "has snapped a lace"
  bathroom       | "bathroom"  | "needs the bathroom"
  toes           | "cold toes" | "can't feel any toes"
  nosebleed      | "nosebleed" | "has a nosebleed"
  helmet         | "helmet"    | "lost a helmet screw"
  hiccups        | "hiccups"   | "has the hiccups"
  lost_mitt      | "lost mitt" | "can't find a mitt"
}

pub data Absence { id: ChildId, mishap: Mishap, whistles_left: Size }

pub type Absences { away: List<Absence> = [] }
  claim @away.size <= max_away

pub fn Absences.new() -> Absences { Absences {} }

pub fn Absences.mishap_of(self, id: ChildId) -> Mishap? {
  @away.first_where(absence => absence.id == id)?.mishap
}

// The children who can go on.
pub fn Absences.available(self) -> List<ChildId> {
  claim every id in 0..team_size { result.has(id) == (@mishap_of(id) is none) }
  claim result.size >= 8 and result.all_distinct(id => id)

  // Each child who's missing has an absence of their own, so at most three are.
  spec missing = roster.ids().filter(id => @mishap_of(id) is not none)
  proof pigeonhole(missing, id => id, @away.map(absence => absence.id))
  prove missing.size + roster.ids().count(id => @mishap_of(id) is none) == team_size

  roster.ids().filter(id => @mishap_of(id) is none)
}

// Brings back the children whose time is up, and returns a new absence if there is one.
pub fn Absences.pass_whistle(edit self, edit rng: Rng) -> Absence? {
  // Drawn before anyone comes back, so that nobody is away twice running.
  candidate = rng.choice(@available()) else panic("at least eight children can always go on")
  @away.retain(absence => absence.whistles_left > 1)
  for edit absence in @away { absence.whistles_left -= 1 }

  if @away.size == max_away or not rng.chance(chance_per_whistle) { return none }
  absence = Absence {
    id: candidate,
    mishap: Mishap.all[rng.below(Mishap.all.size)],
    whistles_left: rng.between(1, max_whistles_away),
  }

  @away.push(absence)
  absence
}
