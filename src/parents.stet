// What a child's parents say in the lobby after a game.
import ./roster { ChildId }
import ./scoring { minimum_seconds, promised_seconds }

pub type Mood = furious | let_down | content | spoiled

pub fn mood(seconds_today: Size) -> Mood {
  if seconds_today < promised_seconds { return :furious }
  if seconds_today < minimum_seconds { return :let_down }
  if seconds_today < 9 * 60 { :content } else { :spoiled }
}

const furious_remarks = [
  "We drove ninety minutes for that.",
  "I'm phoning the league.",
  "We'll be looking into curling.",
  "You made us a promise, coach.",
  "There were tears on the bench.",
]

const let_down_remarks = [
  "I had a stopwatch, you know.",
  "Grandma came all this way to watch.",
  "That's a cold bench to sit on.",
  "Equal time, I think you said?",
  "Maybe next week, eh?",
  "The hair isn't even sweaty.",
]

const content_remarks = [
  "Thanks, coach.",
  "That's one happy kid.",
  "We'll hear about it all the way home.",
  "I'll bring the oranges next week.",
  "Did you see that? A real stop!",
  "Somebody will sleep well tonight.",
  "Can I get you a coffee?",
  "Worth plugging the truck in for.",
  "Can't ask for fairer than that.",
  "Already asking when the next one is.",
  "I brought you some perogies.",
]

const spoiled_remarks = [
  "You've got an eye for talent.",
  "The other parents won't sit with us.",
  "Can barely lift the hockey bag.",
  "Do any scouts come to these?",
  "Not that I'm complaining, but...",
]

// Neighbours in the roster say different things, and so does one family from week to week.
pub fn remark(mood: Mood, id: ChildId, game_number: Size) -> Str {
  nth = id + 7 * game_number
  match mood {
    :furious => furious_remarks[nth % furious_remarks.size]
    :let_down => let_down_remarks[nth % let_down_remarks.size]
    :content => content_remarks[nth % content_remarks.size]
    :spoiled => spoiled_remarks[nth % spoiled_remarks.size]
  }
}

test "parents are unhappy exactly when their child's time costs a point" {
  seconds = each(0..=900)
  expect (mood(seconds) is :furious | :let_down) == (seconds < 330)
}

test "parents are furious exactly when their child's time breaks the promise" {
  seconds = each(0..=900)
  game = scoring.Report { rival: :elks, goals_for: 0, goals_against: 0, seconds: [seconds; 11] }
  expect (mood(seconds) is :furious) == (seconds < 165)
  expect (mood(seconds) is :furious) == (scoring.broken_promise([game]) is not none)
}

test "every remark fits beside a child's ice time" {
  expect remark(each(Mood.all), each(roster.ids()), 1).size <= 37
}
