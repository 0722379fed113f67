// The Coteau Gophers, as they arrive in the first fall, and the children who join them later.
import ./child { Child, Skills }

pub const team_size = 11

// A child's place in the roster. A newcomer takes over the place of the child who left.
pub type ChildId = Int where 0 <= it < team_size

pub const year_count = 3

// Counts from 1.
pub type Year = Int where 1 <= it <= year_count

table Player | first_name: Str | attack: child.Rating | defence: child.Rating {
  maya       | "Maya"          | 80                   | 62
  owen       | "Owen"          | 74                   | 40
  tess       | "Tess"          | 50                   | 78
  kiran      | "Kiran"         | 60                   | 58
  dez        | "Dez"           | 62                   | 26
  lucie      | "Lucie"         | 30                   | 64
  noah       | "Noah"          | 42                   | 42
  wren       | "Wren"          | 40                   | 20
  yuri       | "Yuri"          | 16                   | 42
  ines       | "Ines"          | 20                   | 20
  pip        | "Pip"           | 10                   | 10
}

// Each place keeps its initial, so no two teammates share one, whoever leaves.
table Newcomers | in_year_2: Str | in_year_3: Str {
  m             | "Milo"         | "Mei"
  o             | "Olive"        | "Omar"
  t             | "Theo"         | "Tara"
  k             | "Kai"          | "Kofi"
  d             | "Dara"         | "Drew"
  l             | "Leo"          | "Lena"
  n             | "Nia"          | "Nico"
  w             | "Wade"         | "Willa"
  y             | "Yara"         | "Yves"
  i             | "Isla"         | "Ivan"
  p             | "Priya"        | "Pablo"
}

// The name of the child who takes this place, if one joins the team in this year.
pub fn name(id: ChildId, joined: Year) -> Str {
  match joined {
    1 => Player.all[id].first_name
    2 => Newcomers.all[id].in_year_2
    3 => Newcomers.all[id].in_year_3
  }
}

pub proof fn no_name_is_used_twice() {
  claim every id in 0..team_size {
    every other in 0..team_size {
      every joined in 1..=year_count {
        every other_joined in 1..=year_count {
          if name(id, joined) == name(other, other_joined) {
            id == other and joined == other_joined
          }
        }
      }
    }
  }
}

pub fn ids() -> List<ChildId> { List.filled_by(team_size, id => ChildId(id)) }

pub fn children() -> [Child; team_size] {
  var team = [Player.maya.as_child(); team_size]
  for id, player in Player.all { team[id] = player.as_child() }
  team
}

fn Player.as_child(self) -> Child {
  Child.new(@first_name, Skills { attack: @attack, defence: @defence })
}

test "no two children share an initial" {
  expect Set.of(children().map(each => each.name[0])).size == team_size
}

test "every name is new to the career, fits its column, and has the initial of its place" {
  names = ids().flat_map(id => [name(id, 1), name(id, 2), name(id, 3)])
  expect Set.of(names).size == 33 and names.all(each => each.size <= 5)
  id = each(ids())
  expect name(id, each(1, 2, 3))[0] == children()[id].name[0]
}
