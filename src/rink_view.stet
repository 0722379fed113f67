// The rink from above, while a shift is played. Each skater has a lane, and we attack to the right.
import extra/term_ui as ui
import extra/tui { Color, Frame, Style }
import ./game { Game }
import ./play { Slot }
import ./team { Line, line_size }

const width = 80
const centre = width / 2
const blue_line = 12
const goal_line = 36
const middle_lane = 3

// How far each lane's skater keeps from the puck, towards their own net.
const hanging_back: [Int; line_size] = [2, 11, 5, 13, 0]

fn on_ice(color: u8, bold: Bool = false) -> Style {
  Style { color: :numbered(color), background: :numbered(255), bold }
}

const boards = on_ice(244)
const red_paint = on_ice(217)
const blue_paint = on_ice(117)
const ours = on_ice(22, true)
const theirs = on_ice(160, true)
const rubber = on_ice(16, true)

pub fn rink(game: Game, line: Line) {
  ui.canvas(height: :fixed(line_size + 2), (edit frame) => {
    draw_ice(edit frame)
    for slot, id in line {
      draw_lane(edit frame, game, slot, game.team.children[id].name)
    }

    draw_puck(edit frame, game)
  })
}

fn draw_ice(edit frame: Frame) {
  frame.put(0, 0, "╭{"─".repeat(width - 2)}╮", boards)
  frame.put(0, line_size + 1, "╰{"─".repeat(width - 2)}╯", boards)
  for row in 1..=line_size {
    frame.put(0, row, "│{" ".repeat(width - 2)}│", boards)
    frame.put(centre, row, "┃", red_paint)
    for end in [-1, 1] {
      frame.put(centre + end * blue_line, row, "┃", blue_paint)
      frame.put(centre + end * goal_line, row, "│", red_paint)
    }
  }

  frame.put(centre - goal_line - 1, middle_lane, "[", rubber)
  frame.put(centre - goal_line + 1, middle_lane, "G", ours)
  frame.put(centre + goal_line - 1, middle_lane, "G", theirs)
  frame.put(centre + goal_line + 1, middle_lane, "]", rubber)
}

// Draws one of our skaters and their opposite number.
fn draw_lane(edit frame: Frame, game: Game, slot: Slot, name: Str) {
  puck = game.puck
  sway = [0, 1, 2, 1][(game.shift_seconds / 2 + slot) % 4]

  // Where the two meet. Away from the puck, they keep between the nets.
  meeting = if slot == puck.carrier {
    puck.position
  } else {
    (puck.position - hanging_back[slot] + sway + 5).clamp(-26, 28)
  }

  has_puck = slot == puck.carrier
  our_gap = if has_puck and puck.side is :us { 0 } else { 1 }
  their_gap = if has_puck and puck.side is :them { 1 } else { 2 + sway }
  frame.put(centre + meeting - our_gap - name.size, slot + 1, name, ours)
  frame.put(centre + meeting + their_gap, slot + 1, "X", theirs)
}

fn draw_puck(edit frame: Frame, game: Game) {
  if game.events.any(event => event is :goal_for(_, _)) {
    frame.put(centre + goal_line, middle_lane, "●", rubber)
    banner(edit frame, "G O A L !", :numbered(22))
  } else if game.events.has(:goal_against) {
    frame.put(centre - goal_line, middle_lane, "●", rubber)
    banner(edit frame, "{game.rival.nickname} score", :numbered(160))
  } else {
    frame.put(centre + game.puck.position, game.puck.carrier + 1, "●", rubber)
    if game.phase is not :playing(_) { banner(edit frame, "Tweet!", :numbered(238)) }
  }
}

fn banner(edit frame: Frame, text: Str, background: Color) {
  frame.put(centre - text.size / 2 - 3, 0, "   {text}   ", Style {
    color: :numbered(231),
    background,
    bold: true,
  })
}
