// A Session runs the view with no terminal.

test "the screen shows the children and the keys" {
  var app = App.new(), session = ui.Session.new((80, 24))
  frame = session.render((edit provider) => with ui.View = edit provider { show(edit app) })
  expect frame.text().contains("Maya   80  62")
  expect frame.text().contains("Pip    10  10")
  expect frame.text().contains("quit")
}
