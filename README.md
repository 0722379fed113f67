# Everybody Gets a Shift

A youth hockey game for the terminal. You coach eleven children at a prairie rink, and you've
promised their parents equal time on the ice. At each whistle you send out one of three groups,
without knowing how long they'll be out there. A career is three years, and each year's five games
take about twenty minutes.

```
╭ 1  Owed a turn ────────╮╭ 2  Go for a goal ───────╮╭ 3  Pals ────────────────╮
│ Lucie ·····  0:00 ♥N   ││ Maya  ■····  0:21       ││ Maya  ■····  0:21 ♥Y    │
│ Noah  ·····  0:00 ♥L   ││ Owen  ■····  0:21       ││ Lucie ·····  0:00       │
│ Wren  ·····  0:00      ││ Kiran ■····  0:21       ││ Yuri  ·····  0:00 ♥M    │
│ Ines  ·····  0:00 ♥P   ││ Dez   ■····  0:21       ││ Ines  ·····  0:00 ♥P    │
│ Pip   ·····  0:00 ♥I   ││ Noah  ·····  0:00       ││ Pip   ·····  0:00 ♥I    │
│ Att 34 +10  Def 37 -21 ││ Att 60 +36  Def 43 -15  ││ Att 36 +12  Def 44 -14  │
╰────────────────────────╯╰─────────────────────────╯╰─────────────────────────╯
```

A card shows each child's tiredness, time today and friends in the group, and how the group measures
up to the opponents coming out.

## Playing
Build it with `stet build`, and run it in a terminal of at least 80 by 24:

    tmp/main                       # resumes your career, or starts one
    tmp/main --save FILE           # the same, in a file of your choice
    tmp/main --seed 5              # the same career each time, given the same picks, and not saved
    tmp/main --seed 5 --save FILE  # starts that career in FILE, or resumes it

`1`, `2` or `3` sends a group out, Space skips to the whistle, Enter moves on, `?` shows the help
and `q` quits. Space turns the help's page. At a whistle, a child's initial sits them down.

A season is worth 100 points:
- **50 for winning:** 10 for a win, and 5 for a tie.
- **25 for fair games:** 5 a game, less 1 for each minute, or part of one, that each child is short
  of 5:30. So 5:29 to 4:30 costs 1, and 4:29 to 3:30 costs 2. An even share is 6:49.
- **25 for an even season,** less 1 for each full 40 seconds between the children who have played
  most and least.

If any child plays less than 2:45 in a game, the promise is broken for the season, and later games
don't mend it. That takes no further points, but no total will then earn you praise.

Time that a child loses to a mishap counts against the points and the promise, even in the rare game
where it can't be made up.

## Sitting a child down
At a whistle, press a child's initial, in either case, to get three cards without them. Their row on
the bench says "(sitting)". They stay there until you press it again, another initial sits that
child instead, or the game ends. It's ordinary bench time: they recover, and the points and the
promise count the minutes that they lose.

Sitting takes no time and brings no new luck. At one whistle, the same child always gives the same
cards, and changing your mind back leaves the game as it was. The initial of a child who's away with
a mishap does nothing. If that's the child you had sat down, and you sit another and bring them back
before you pick, the first is sitting as before.

The child with the least ice time is always on a card. So while every other available child has
played more, today or this season, the row says "(can't sit)" and you get the usual cards. That
holds even for a child who has played most today. The child sits again at the first whistle where
they're no longer alone in having played least.

## A career
A career is three seasons, worth 300 points. The minutes you give now make the team you get later.
- Maya, Owen and Tess move up an age group after year 1. Kiran, Dez and Lucie do after year 2, if
  they're still here. A newcomer takes each one's row.
- Any other child who played less than 2:45 in a game that year quits hockey, and a newcomer with 10
  for attack and defence takes that row.
- Everyone else comes back with all that they've learned, and still friends with the others who do.
- Ice time, the points and the promise start afresh each year. The same rivals return, with 3 more
  for attack and defence each year.

After year 3, the career page shows each year, the total, how many children quit, the seed and your
best finished total. `n` there or on a summary starts a new career with a random seed, and keeps the
best total. It asks first if this career is unfinished.

## Saving
The save is `~/.local/share/everybody-gets-a-shift/career`, unless `--save` names another file. The
game opens on the help, and then returns to where you left off, with the same child sitting. A pick
is final: if you quit during a shift, or the program is killed, you come back to where that shift
ends.

If saving fails, or there's no home folder, play goes on, and the last good save survives. The
bottom row says "Not saved" until a save succeeds. `q` then tries the save again. If that fails too,
it asks first whenever you've picked since the last good save, even if that career is finished or
`n` has replaced it. With `--seed` alone, `q` asks only when an unfinished career has picks.

A file is refused if it can't be read, if its folder can't be entered, if it's a link that leads
nowhere, if it isn't an intact save, if another copy of the game is using it, or if its seed isn't
the one that `--seed` gives. The game then prints why, exits with 1, and leaves the file as it was.
To start over from a damaged save, move it or remove it.

To keep your save in a synced folder, quit the game, move the save there, and leave a link in its
place. The game saves through the link. Its whole folder can be a link too.

    mv ~/.local/share/everybody-gets-a-shift/career ~/Sync/career
    ln -s ~/Sync/career ~/.local/share/everybody-gets-a-shift/career

## What's proved
- The skaters' recorded seconds total five times the seconds played, today and over the season.
- At least eight children are always available, which means that they aren't away with a mishap.
- At every whistle, the first group includes an available child with the least ice time this season,
  and one with the least today. That holds whoever is asked to sit.
- Making three groups never fails, even with a child sitting. The groups differ, and each is five
  different children who can go on.
- A sitting child is in no group, gets no ice time, and gets no more tired.
- The child who's asked to sit does, unless every other available child has played more, today or
  this season. Nobody else sits. The request lasts from whistle to whistle, and each game starts
  with none.
- At the whistle where you sit a child, only who sits and the groups change: not the clock, the
  score, the opponents, the mishaps or the luck. Trying another child first makes no difference.
  That leaving a child sitting doesn't change the luck at later whistles is only tested.
- If the child who's asked to sit is away as the whistle blows, bringing back a child who took their
  place asks the first to sit again, however many were tried.
- The second group is "Hold the lead" when your team is ahead, and "Go for a goal" otherwise. That
  its children suit the job is only tested.
- The third group has a pair of friends in it whenever two friends are available and neither is
  sitting. That there's always such a pair when nobody sits is only tested.
- Until the whistle, each second goes to the five who were picked, and to nobody else. That holds
  for skipping to the whistle too, which can't run forever or leave play going.
- Play stops at the end of every period, and nothing else ends a shift in under 8 seconds.
- Resting never makes a child more tired: on the bench, at an intermission or between games.
- A child's skills change only with time on the ice, and more time never lowers them.
- Tiredness never raises a child's skills, and leaves at least half of them, rounded down. That a
  tired child then plays at those lower skills is only tested.
- Each new game starts at 0-0, with everyone fresh, and with the season's ice time and the
  friendships as the last game left them.
- A game's fairness is 5, less 1 for each minute, or part of one, that each child is short of 5:30,
  and never below 0.
- The promise is broken exactly when a child played less than 2:45 in a game. The child who's named
  for it had the shortest game. A tie goes to the earliest game, and then to the child listed first.
- After a broken promise, the verdict never says that it was kept, and is never Coach of the Year.
  In any other season, it says so exactly when you have 40 or more of the 50 points for fairness.
- The verdict calls a season a winning one exactly when it has more wins than losses. A winning
  season that kept the promise is Coach of the Year exactly when it has 90 points or more.
- A returning child starts a year with exactly the skills that they ended the last one with.
- A child who played less than 2:45 in a game is nowhere on the next year's team, and nor is one
  who's due to move up. Every other child is back, in the same row. No two teammates share a name.
- A child who leaves counts as moving up if they're due to, and otherwise as quitting.
- Each later year starts with no games played, no ice time for the season, and nobody tired.
- Finishing a career raises your best total if it beats it, and never lowers it. An unfinished
  career leaves it alone. Deciding when a career is finished, and carrying the best into the next
  one, are only tested.
- On starting with a save, a new career opens only if the disk says that there's no such file, and
  never because looking or reading failed. Telling a broken link from no file is only tested.
- Once a save has failed, only another attempt can clear that, or forget that you've picked since
  the last good one. Showing "Not saved", and what `q` then does, are only tested.

### Where the proofs stop
- They're about the game's own records. They say nothing of what's drawn, or of which key does what.
- Those about points, the promise, the verdict and who leaves start from the season's list of
  results. That the list has every game, with the right times and goals, is only tested. So are
  adding up a season's or a career's points, and the words for each verdict.
- Those about a new game or year cover making it from the last. That a career then goes on with that
  game or year, when you press Enter, is only tested.
- They trust the record of who's away with a mishap. Keeping that record is only tested.
- Setting up a game's first whistle, changing lines and sitting a child are proved never to stop
  with an error. For the rest, such as moving the puck and drawing, that's only tested, and the
  proofs are about the steps that finish.
- That picking and sitting come at a whistle, a second is played during a shift, and the next game
  or year starts after the last has ended, is checked on every call.

## What's only tested
- That the screen shows the right figures. Tests play seasons from every year with a stopwatch of
  their own, and read back the scoreboard, the bench, the opponents, the cards, the lobby, the
  summary and the career page. Others read back the rink, and the page of who leaves.
- That quitting and resuming never changes a career. Tests compare resumed careers with ones that
  were never quit, and one runs the program through three years, quitting at every whistle and page.
- That "(sitting)" is shown for the child who sits, and that changing your mind back returns the
  earlier cards.
- That a career with nobody sat down plays as it did before children could sit. The figures from
  chosen seeds, and two saves from then, are the evidence.
- Refusing a file, and keeping the last good save through a full or failing disk, a kill, a power
  cut and a second copy.
- Resuming and saving through links.
- That "Not saved" is shown exactly while your career isn't on the disk, and that `q` saves or asks.
  Tests press keys at random while a disk fills and empties, and with no home folder.
- The newcomers' skills and initials, that their names are new to the career, and which friendships
  last into the next year.
- That each key does what it says, and that a shift ends the same way whether it's watched or
  skipped.
- How fast children tire, recover and learn, and that an intermission is worth 40 seconds of rest.
- The play on the ice and what stops it, the rivals, mishaps, and who becomes friends.
- The points for winning and for an even season, and how the parents feel.
- That the choices matter. Over forty seasons, a coach who weighs the matchup, the score and the
  time owed beats one who picks at random, always the strongest, or always the first group.

A few tests in view.tests, changes_view.tests, saving.tests, main.tests and test/run.stet pin the
figures from chosen seeds, and retuning the game means updating those. No rule in NOTES.md relies on
them. But a save holds only a seed and the coach's moves, so retuning also changes the careers that
are already saved. save.tests and saving.tests keep old saves to catch that.

## The files in src/
| File | What it's for |
|-|-|
| child, roster, team | Tiredness and growth, the children's names, and the record of ice time |
| friends, mishaps | Who is friends with whom, and who can't go on |
| offers, sitting | The three groups at a whistle, and the child who's kept out of them |
| rivals, strength, play | The opponents, how good a line is, and the puck |
| game, season, scoring | One game, five of them, and the points and the verdict |
| departures, career | Who leaves after a year, and three years with the moves that made them |
| save, save_file | A save's bytes, and its file and lock |
| save_status, saving | Whether the career is saved, and writing it when it's due |
| app, view, main | The interface's state, its keys, and the terminal |
| look, the `_view` files | Shared styles, and each part of the screen |
| commentary, parents | The play-by-play, and what's said in the lobby |
| coaches.tests | Coaches with fixed habits, for tests that play whole seasons |
| screens.tests, stopwatch.tests | Reading the screen back, and a separate count of the ice time |
