# Notes

## Open questions about the spec
There are none.

## Rules that must always hold
Each of these holds in every year of a career. The first three are SPEC.md's.

1. The skaters' recorded seconds total five times the seconds played, today and over the season.
2. One of the offered groups includes the available child with the least ice time.
3. Resting never makes a child more tired.
4. A child's skills change only through minutes on the ice, and never get worse. So a returning
   child starts a year with exactly the skills that they ended the last one with.
5. Every whistle offers three different groups, each of five different children who can go on. The
   five I pick are the five who get the time, until the next whistle.
6. Each minute, or part of one, that a child is short of 5:30 costs a point, until that game's five
   are gone.
7. If a child plays less than 2:45 in a game, that season is never told that the promise was kept,
   and is never Coach of the Year. That child never plays the next year, and nobody else leaves
   except by moving up.
8. A child who's shown as sitting is on no card, and gets no ice time.
9. At one whistle, sitting the same child always gives the same cards. Changing my mind back before
   I pick leaves the game as if I'd pressed nothing.
10. Quitting and resuming never changes a career: the same seed, picks and sitting give the same
    games. A save that an earlier release could resume still resumes to the same game.
11. Unless I gave `--seed` alone, the bottom row says "Not saved" for as long as my career isn't
    saved, and `q` never loses a pick without asking. The game looks at the save only when it saves,
    so `q` doesn't check one that last succeeded.
12. The game never opens a new career in place of a saved one that it couldn't read.

## Other rules that a player would notice
These are the ones that neither SPEC.md nor README.md gives.

### On the ice
- All eleven children skate. The league lends each team a goalie, who isn't yours to coach.
- Play stops for a goal, a covered puck, the referee or the buzzer. Only the buzzer limits how long
  a shift runs.
- A child is exhausted after 3:20 on the ice, and then plays at half their skill. The bench takes
  tiredness off 2.4 times as fast as the ice puts it on, and an intermission is worth 40 seconds of
  rest.
- Those furthest behind learn fastest. A returning child goes on learning as though the years were
  one long season.
- A group's attack and defence are its children's average, plus 3 for each pair of friends in it.
- At the start of each year, the children with no friend are paired at random, and one may be left
  over. A scorer and the child who passed become friends, if each has fewer than two.
- A mishap lasts one to three whistles.
- Each rival is stronger than the last. They change lines at every whistle, and never tire.
- The clock stops while the help or a question is open, or the window is too small.

### The cards, and sitting
- In a tie for the least ice time, one child is enough for the first group. So another who's marked
  `▸` may be on no card.
- The second group needn't have the best figure for its job, since the figures are there to be read.
- The third group is built around the pair of friends who are freshest and have played least today.
- A sitting child still counts as available for rule 2, and can still have a mishap.
- Who sits is settled at each whistle, and lasts for the shift that follows.
- The initial of a child who can't sit still takes the place of whoever was sitting, and the same
  initial again takes the request back. A pick while their row says "(can't sit)" ends the sitting
  of a child who's away, too.

### After a game or a year
- A child's parents are furious exactly when that child's time breaks the promise.
- The lobby after a game that breaks the promise says so, and names the child who played least.
  Other lobbies don't bring it up. The summary gives the season's shortest such game, with the
  child, the time and the rival.
- After a broken promise, the verdict is "A quiet windup party" for a winning season, and "Thanks
  for volunteering" for any other.
- The summary's growth and ribbon are for that year alone.
- The page between years gives each child who quit with their shortest game. A tie goes to the
  earliest.
- A newcomer's attack and defence are 50 and 20 when Maya or Kiran moves up, 20 and 50 for Owen or
  Dez, and 20 and 20 for Tess or Lucie. A newcomer never moves up.
- A newcomer's name is new to the career. It has the initial of the child who left, so no two
  teammates share one.
- Nobody leaves after year 3, so the career page counts only those who quit after years 1 and 2.
- A career is finished at year 3's summary. So with `--seed` alone, `q` still asks in the last
  lobby, and the best total lasts only until you quit.

### Saving
- A new save is written at once, and again at each pick, each change of who sits, each Enter that
  moves on and each new career. Each of those tries again after a failure, but the `y` that answers
  `q` doesn't.
- Sitting a child down isn't a pick, so by itself it doesn't make `q` ask.
- A save that something else has changed during play isn't overwritten, and counts as a failure to
  save. One that has been removed is written again at the next move.
- The folder for the usual save is made if it's missing. One that `--save` names isn't.
- The usual save is refused if the game's folder is a link that leads nowhere. Any other such link
  on the way to a save counts as a missing folder, since the game may not look there.
- A save that's read-only, or in a folder that can't be written, is resumed. "Not saved" appears at
  the first move.
- A folder that can't be entered is refused even with no save in it, since the game can't tell.
- `n` puts the new career's seed in the save, so the old `--seed` no longer matches it.
