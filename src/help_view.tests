import ./screens { at_help }

test "the program opens with the rules, and ? brings them back" {
  var coaching = at_help(1)
  rules = coaching.screen()
  expect not rules.contains("…")
  expect rules.words()
    .contains("5 each, less 1 for each minute, or part of one, that each child is short of 5:30.")
  expect rules.contains("A game in which any child plays under 2:45 breaks that year's promise.")
  expect rules.contains("10 for a win, and 5 for a tie") and rules.contains("each 40 seconds")
  expect coaching.press("\r").contains("Owed a turn")
  expect coaching.press("?") == rules
}

test "Space turns to the help on careers and back, and Enter leaves from either page" {
  var coaching = at_help(1)
  rules = coaching.screen()
  careers = coaching.press(" ").words()
  expect careers.contains("under 2:45 in a game that year quits hockey")
  expect careers.contains("you come back to where it ends.") and not careers.contains("…")
  expect coaching.press(" ") == rules
  expect coaching.press(" \r").contains("Owed a turn")
  expect coaching.press("?") == rules
}

test "the help explains sitting a child down" {
  var coaching = at_help(1)
  expect coaching.screen().contains("an initial sits that child down or brings them back.")
  second = coaching.press(" ").words()
  expect second.contains("They're on no card until") and second.contains("this season, can't sit.")
}
