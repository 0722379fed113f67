// Whom the coach has asked to sit down, whether they can, and what pressing an initial does.
import ./mishaps { Absences }
import ./offers { has_played_least_alone }
import ./roster { ChildId }
import ./team { Team }

// The child who's asked to sit, and what came of that at the latest whistle.
pub type Request =
  | nobody
  | granted(ChildId)
  | refused(ChildId)  // The first group can't do without them.
  | away(ChildId)     // They've had a mishap.

pub data Sitting {
  request: Request = :nobody,
  // Who's asked when the coach brings a child back. That's nobody, unless the one who was asked as
  // the latest whistle blew is away, since their own initial can't ask them again.
  fallback: ChildId? = none,
}

pub fn Sitting.asked(self) -> ChildId? {
  match @request {
    :nobody => none
    :granted(id) | :refused(id) | :away(id) => id
  }
}

// The child who's sitting.
pub fn Sitting.child(self) -> ChildId? {
  if @request is :granted(id) { id } else { none }
}

pub type Effect = nothing | ask(ChildId?)

pub fn Sitting.effect_of_initial(self, id: ChildId, absences: Absences) -> Effect {
  if absences.mishap_of(id) is not none { return :nothing }
  :ask(if @asked() == id { @fallback } else { id })
}

// This child is asked to sit in place of any other, or nobody is.
pub fn Sitting.asking(self, id: ChildId?, team: Team, absences: Absences) -> Sitting {
  Sitting { request: answer(id, team, absences), fallback: @fallback }
}

// The same child is asked again at each whistle.
pub fn Sitting.at_next_whistle(self, team: Team, absences: Absences) -> Sitting {
  request = answer(@asked(), team, absences)
  Sitting { request, fallback: if request is :away(id) { id } else { none } }
}

fn answer(asked: ChildId?, team: Team, absences: Absences) -> Request {
  id = asked else return :nobody
  if absences.mishap_of(id) is not none { return :away(id) }
  if offers.can_spare(id, team, absences.available()) { :granted(id) } else { :refused(id) }
}

// The children whom the groups are made from.
pub fn Sitting.candidates(self, absences: Absences) -> List<ChildId> {
  claim result.size >= 7  // At least eight are available, and only one child sits.

  available = absences.available()
  candidates = available.filter(id => id != @child())
  if @child() is some(sitter) {
    proof pigeonhole(available, id => id, candidates + [sitter])
  }

  candidates
}

// The request has the answer that these ice times and mishaps call for.
pub spec fn Sitting.is_settled(self, team: Team, absences: Absences) -> Bool {
  available = absences.available()
  match @request {
    :nobody => true
    :granted(id) => available.has(id) and not has_played_least_alone(id, team, available)
    :refused(id) => available.has(id) and has_played_least_alone(id, team, available)
    :away(id) => not available.has(id)
  }
}
