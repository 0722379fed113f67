// What q does with --seed alone. app.tests and saving.tests have what it does with a save.
import ./coaches { Coach }
import ./screens { at_bench }

test "q asks before it throws a season away" {
  var coaching = at_bench(1)
  expect coaching.press("1 q").contains("Leave the rink?")
  expect not coaching.press("n").contains("Leave the rink?")
  expect not coaching.session.has_quit()
  _ = coaching.press("qy")
  expect coaching.session.has_quit()
}

test "q asks at the start of a later game too, and Escape goes back to the same whistle" {
  var coaching = at_bench(1)
  _ = coaching.play_game("1")
  whistle = coaching.press("\r")
  expect coaching.press("q").contains("Leave the rink?")

  // A number doesn't reach the cards behind the question.
  _ = coaching.press("1")
  coaching.session.send_event(:key(:escape, :plain))
  expect coaching.screen() == whistle and not coaching.session.has_quit()
}

test "q asks after the first pick, and between years, if nothing is being saved" {
  var coaching = at_bench(1)
  _ = coaching.press("1")
  if each(none, "\r", "\r\r", "\r\r\r") is some(keys) {
    coaching.app.skip_to_whistle()
    Coach.dutiful.play_year(edit coaching.app)
    _ = coaching.press(keys)
  }

  asked = coaching.press("q")
  expect asked.contains("Your latest picks aren't saved.") and not coaching.session.has_quit()
}

test "q doesn't ask before a career's first pick, or from year 3's summary on" {
  var coaching = at_bench(1)
  if each(none, "", "\r", "n") is some(keys) {
    Coach.dutiful.finish_career(edit coaching.app)
    _ = coaching.press(keys)
  }

  _ = coaching.press("q")
  expect coaching.session.has_quit()
}

test "q still asks in year 3's last lobby, and stops asking on the summary that follows" {
  var coaching = at_bench(2)
  Coach.dutiful.play_up_to(3, edit coaching.app)
  lobby = coaching.play_year(["1"; 5])[4]
  expect lobby.words().contains("Year 3, Game 5 of 5 Gophers 6 - 6 Kings")
  expect coaching.press("q").contains("Leave the rink?")
  expect coaching.press("n") == lobby and not coaching.session.has_quit()

  expect coaching.press("\r").contains("The season is over")
  _ = coaching.press("q")
  expect coaching.session.has_quit()
}
