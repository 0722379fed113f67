// Who is friends with whom. Friends play better when they're on the ice together.
import random { Rng }
import ./roster { ChildId }

pub const max_friends = 2

pub type Friendships { pairs: List<(ChildId, ChildId)> = [] }
  claim every pair in @pairs { pair.0 != pair.1 }

// Pairs the children off at random, which leaves one who doesn't know anybody yet.
pub fn Friendships.new(edit rng: Rng) -> Friendships {
  var friendships = Friendships {}
  friendships.pair_off(edit rng)
  friendships
}

// Friendships between the children who are back last, and the others end.
pub fn Friendships.next_year(self, returning: [ChildId], edit rng: Rng) -> Friendships {
  var friendships = Friendships { pairs: @pairs_in(returning) }
  friendships.pair_off(edit rng)
  friendships
}

// Pairs the children who have no friend at random. One may be left over.
fn Friendships.pair_off(edit self, edit rng: Rng) {
  var alone = roster.ids().filter(id => @of(id).is_empty())
  rng.shuffle(edit alone)
  for i in 0..alone.size / 2 { _ = @befriend(alone[2 * i], alone[2 * i + 1]) }
}

// Returns whether that made a new friendship.
pub fn Friendships.befriend(edit self, a: ChildId, b: ChildId) -> Bool {
  if a == b or @of(a).has(b) { return false }
  if @of(a).size >= max_friends or @of(b).size >= max_friends { return false }
  @pairs.push((a, b))
  true
}

pub fn Friendships.of(self, id: ChildId) -> List<ChildId> {
  @pairs.filter(pair => pair.0 == id or pair.1 == id).map(((a, b)) => if a == id { b } else { a })
}

pub fn Friendships.among(self, id: ChildId, group: [ChildId]) -> List<ChildId> {
  @of(id).filter(friend => group.has(friend))
}

pub fn Friendships.pairs_in(self, group: [ChildId]) -> List<(ChildId, ChildId)> {
  @pairs.filter(((a, b)) => group.has(a) and group.has(b))
}

pub fn Friendships.count_pairs_in(self, group: [ChildId]) -> Size { @pairs_in(group).size }

pub spec fn Friendships.has_pair_in(self, group: [ChildId]) -> Bool {
  any pair in @pairs { group.has(pair.0) and group.has(pair.1) }
}
