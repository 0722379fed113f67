// The Coteau Gophers, as they arrive in the fall.
import ./child { Child, Skills }

pub const team_size = 11

// A child's place in the roster.
pub type ChildId = Int where 0 <= it < team_size

table Player | first_name: Str | attack: child.Rating | defence: child.Rating {
  maya       | "Maya"          | 80                   | 62
  owen       | "Owen"          | 74                   | 40
  tess       | "Tess"          | 50                   | 78
  kiran      | "Kiran"         | 60                   | 58
  dez        | "Dez"           | 62                   | 26
  lucie      | "Lucie"         | 30                   | 64
  noah       | "Noah"          | 42                   | 42
  wren       | "Wren"          | 40                   | 20
  yuri       | "Yuri"          | 16                   | 42
  ines       | "Ines"          | 20                   | 20
  pip        | "Pip"           | 10                   | 10
}

pub fn ids() -> List<ChildId> { List.filled_by(team_size, id => ChildId(id)) }

pub fn children() -> [Child; team_size] {
  var team = [Player.maya.as_child(); team_size]
  for id, player in Player.all { team[id] = player.as_child() }
  team
}

fn Player.as_child(self) -> Child {
  Child.new(@first_name, Skills { attack: @attack, defence: @defence })
}

test "no two children share an initial" {
  expect Set.of(children().map(each => each.name[0])).size == team_size
}
