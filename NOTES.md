# Notes

## Open questions about the spec
There are none.

## Rules that must always hold
1. The skaters' recorded seconds total five times the seconds played, today and over the season.
2. One of the offered groups includes the available child with the least ice time.
3. Resting never makes a child more tired.
4. A child improves only through minutes on the ice, and never gets worse by playing.
5. Every whistle offers three different groups, each of five different children who can go on.
6. The five I pick are the five who get the time, until the next whistle.
7. Each minute, or part of one, that a child is short of 5:30 costs a point, until that game's five
   are gone.
8. A season in which any child played less than 2:45 in a game is never told that the promise was
   kept, and is never Coach of the Year.
9. A returning child starts a year with exactly the skills that they ended the last one with.
10. A child who played under 2:45 in a game never plays the next year, and nobody else leaves except
    by moving up.
11. Quitting and resuming never changes a career: the same seed, picks and sitting give the same
    games. A save that an earlier release could resume still resumes to the same game.
12. A child who's shown as sitting is on no card, and gets no ice time.
13. A career in which nobody is sat down plays as it did before children could sit, and a save from
    then still resumes.
14. At one whistle, sitting the same child always gives the same cards. Changing my mind back before
    I pick leaves the game as if I'd pressed nothing.
15. Unless I gave `--seed` alone, the bottom row says "Not saved" for as long as my career isn't
    saved, and `q` never loses a pick without asking. The game looks at the save only when it saves,
    so `q` doesn't check one that last succeeded.
16. The game never opens a new career in place of a saved one that it couldn't read.

Each of these holds in every year of a career.

## Other rules that a player would notice
- A game is three periods of five minutes. A tie stands.
- All eleven children skate. The league lends each team a goalie, who isn't yours to coach.
- Play stops for a goal, a covered puck, the referee or the buzzer. Only the buzzer can end a shift
  in under 8 seconds, and only the buzzer limits how long one runs.
- A child is exhausted after 3:20 on the ice, and then plays at half their skill. The bench takes
  tiredness off 2.4 times as fast as the ice puts it on.
- An intermission is worth 40 seconds of rest, and every game starts with everyone fresh.
- Children learn as they play, and those furthest behind learn fastest. A returning child goes on
  as though the years were one long season. The summary's growth and ribbon are for that year alone.
- A group's attack and defence are its children's average, plus 3 for each pair of friends in it.
- At the start of each year, the children with no friend are paired at random, and one may be left
  over. A scorer and the child who passed become friends, if each has fewer than two. A friendship
  lasts until one of them leaves.
- Only a small mishap, such as a broken lace, makes a child unavailable. It lasts one to three
  whistles, and at most three children are away at once, so the team is never short-handed.
- The first group has the available child with the least ice time for the season, and the one with
  the least today. In a tie one child is enough, so another who's marked `▸` may be on no card.
- The second group is picked to defend if the Gophers are ahead, and to attack if they're tied or
  behind. It needn't have the best figure for that job, since the figures are there to be read.
- The third group is built around the pair of friends who are freshest and have played least today,
  so it has a pair in it, unless the only pairs who are available include the child who's sitting.
- Each rival is stronger than the last. They change lines at every whistle, and never tire.
- No game, and no season, scores below 0 for fairness.
- The closing verdict calls a season a winning one if it has more wins than losses. Unless it was
  broken, the promise counts as kept from 40 for fairness, and 90 in all is Coach of the Year.
- After a broken promise, the verdict is "A quiet windup party" for a winning season, and "Thanks
  for volunteering" for any other.
- The lobby after a game that breaks the promise says so, and names the child who played least.
  Other lobbies don't bring it up. The summary names the child who had the season's shortest game,
  with the time and the rival. A tie goes to the earliest game, and then to the child who's listed
  first on the bench. A season with no such game shows neither.
- A child's parents are furious exactly when that child's time breaks the promise.
- The clock stops while the help or a question is open, or the window is too small.
- Enter closes the help from either of its pages, and Space turns the page.

### Sitting a child down
- A sitting child still counts as available for rule 2, and can still have a mishap. One who only
  ties for the least ice time can sit, since the first group has the other child.
- Who sits is settled at each whistle, and lasts for the shift that follows.
- The initial of a child who can't sit still takes the place of whoever was sitting, and the same
  initial again takes the request back.
- Bringing a child back leaves nobody sitting, unless the child who was sitting as this whistle blew
  is away with a mishap. A pick while another's row says "(can't sit)" ends that one's sitting too.

### From year to year
- A newcomer takes the row of the child who left. Attack/defence is 50/20 in place of Maya or Kiran,
  20/50 for Owen or Dez, and 20/20 for Tess or Lucie. It's 10/10 in place of anyone who quit.
- A child who's due to move up does so even after a game under 2:45, and doesn't count as quitting.
  A newcomer never moves up, even in the row of Kiran, Dez or Lucie.
- A newcomer's name is new to the career. It has the initial of the child who left, so no two
  teammates share one.
- The page between years gives each child who quit with their shortest game. A tie goes to the
  earliest.
- Season ice time, who's owed a turn, the points and the promise start afresh each year.
- Nobody leaves after year 3, so the career page counts only those who quit after years 1 and 2.
- A career is finished at year 3's summary. So with `--seed` alone, `q` still asks in the last
  lobby.
- Only a finished career counts toward the best total. With `--seed` alone, that lasts until you
  quit.

### Saving
- A new save is written at once, and again at each pick, each change of who sits, each Enter and
  each new career.
- Sitting a child down isn't a pick, so by itself it doesn't make `q` ask.
- After a save fails, each later move tries again. The `y` that answers `q` doesn't.
- A save that something else has changed during play isn't overwritten, and counts as a failure to
  save. One that has been removed is written again.
- The folder for the usual save is made if it's missing. One that `--save` names isn't.
- The usual save is refused if the game's folder is a link that leads nowhere. Any other such link
  on the way to a save counts as a missing folder, since the game may not look there.
- A save that's read-only, or in a folder that can't be written, is resumed. "Not saved" appears at
  the first move.
- A folder that can't be entered is refused even with no save in it, since the game can't tell. If
  a link leads there, Stet's runtime prints a line about its limits before the game's own.
- `n` puts the new career's seed in the save, so the old `--seed` no longer matches it.
