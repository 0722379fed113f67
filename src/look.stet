// The colours, bars and number formats that the screens share.
import extra/term_ui as ui
import extra/tui { Run, Style }
import ./child { Child, exhausted }
import ./game { game_seconds }
import ./scoring { minimum_seconds }

pub const plain = Style {}
pub const faint = Style { dim: true }
pub const strong = Style { bold: true }
pub const good = Style { color: :green }
pub const worrying = Style { color: :yellow }
pub const bad = Style { color: :red }
pub const friendly = Style { color: :magenta }
pub const headline = Style { reverse: true, bold: true }
pub const accent = Style { color: :cyan, bold: true }

pub fn run(text: Str, style: Style = Style {}) -> Run { Run { text, style } }

// One row of styled text.
pub fn row(take runs: List<Run>, align: ui.Align = :left) {
  ui.styled_text(runs, wraps: false, align: align)
}

pub fn clock(seconds: Int) -> Text { "{seconds / 60}:{(seconds % 60).zero_pad(2)}" }

// A bar that's `width` cells long, and filled to the nearest cell.
pub fn bar(value: Int, full: Int, width: Size, style: Style) -> List<Run> {
  require 0 <= value <= full and full > 0

  filled = (2 * value * width + full) / (2 * full)
  [run("■".repeat(filled), style), run("·".repeat(width - filled), faint)]
}

pub fn tiredness_bar(child: Child) -> List<Run> {
  style = match child.tiredness * 10 / exhausted {
    0..=2 => good
    3..=4 => worrying
    else => bad
  }

  bar(child.tiredness, exhausted, 5, style)
}

// Green once the child has had the game's minimum, and yellow while they're behind the pace for it.
pub fn time_today(child: Child, seconds_played: Size) -> Run {
  style = if child.seconds_today >= minimum_seconds {
    good
  } else if child.seconds_today * game_seconds < minimum_seconds * seconds_played {
    worrying
  } else {
    plain
  }

  run(clock(child.seconds_today).pad_start(5), style)
}

// One row of a scorecard.
pub fn points(title: Str, earned: Int, possible: Int, reason: Str) {
  row([
    run(title.pad_end(10), strong),
    run("{earned} of {possible}".pad_start(9), if earned == possible { good } else { plain }),
    run("   {reason}"),
  ])
}

test "a clock shows minutes and seconds" {
  expect clock(0) == "0:00" and clock(409) == "6:49" and clock(4500) == "75:00"
}

test "a bar is filled to the nearest cell" {
  expect bar(99, 1000, 5, plain).map(part => part.text) == ["", "·····"]
  expect bar(500, 1000, 5, plain).map(part => part.text) == ["■■■", "··"]
  expect bar(1000, 1000, 5, plain).map(part => part.text) == ["■■■■■", ""]
}

test "a tiredness bar goes from green to yellow to red" {
  var pip = Child.new("Pip", child.Skills { attack: 10, defence: 10 })
  for style in [good, worrying, bad] {
    for _ in 0..40 { pip.skate() }
    expect tiredness_bar(pip)[0].style == style
  }
}
