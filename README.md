# Everybody Gets a Shift

This is a youth hockey game for the terminal, in which you try to win while giving every child a
fair share. You coach eleven children at a prairie rink, and you've promised their parents equal
time on the ice. At each whistle you send out one of three groups, without knowing how long they'll
be out there. Children improve only through the minutes that you give them.

A game is three periods of five minutes, and a tie stands. A season is five games, which take about
twenty minutes to play, and a career is three seasons.

## Building and playing
You need the Stet toolchain, and a terminal of at least 80 by 24. Run these from this folder:

    stet build
    tmp/main --seed 1

The game opens on its help. Press Enter, `1`, Space, `2` and Space, which plays two shifts and
brings you here:

```
 Year 1, Game 1 of 5          Gophers  1 - 0  Elks             1st period  2:31
╭ Your bench: an even share is 1:07 ────────────╮╭ Elks coming out ────────────╮
│  Child Att Def Tired Today Season Friends     ││ The beginners               │
│  Maya   80  63 ■■■■·  2:29   2:29 Yuri        ││ Mostly staying upright.     │
│  Owen   74  41 ■■■■·  2:29   2:29 Tess        ││ Attack  18 ■■■············· │
│  Tess   51  78 ■■■■·  2:29   2:29 Owen        ││ Defence 22 ■■■■············ │
│  Kiran  61  59 ■■■■·  2:29   2:29 Dez         │╰─────────────────────────────╯
│  Dez    62  26 ·····  0:09   0:09 Kiran       │╭ Last shift: 0:09 ───────────╮
│  Lucie  32  64 ■■■··  2:20   2:20 Ines        ││ GOAL! Tess, from Owen!      │
│▸ Noah   42  42 ·····  0:00   0:00 Pip         ││                             │
│▸ Wren   40  20 ·····  0:00   0:00             ││                             │
│▸ Yuri   16  42 ·····  0:00   0:00 (cold toes) ││                             │
│▸ Ines   20  20 ·····  0:00   0:00 Lucie       ││                             │
│▸ Pip    10  10 ·····  0:00   0:00 Noah        ││                             │
╰───────────────────────────────────────────────╯╰─────────────────────────────╯
╭ 1  Owed a turn ────────╮╭ 2  Hold the lead ───────╮╭ 3  Pals ────────────────╮
│ Dez   ·····  0:09      ││ Maya  ■■■■·  2:29       ││ Lucie ■■■··  2:20 ♥I    │
│ Noah  ·····  0:00 ♥P   ││ Tess  ■■■■·  2:29       ││ Noah  ·····  0:00 ♥P    │
│ Wren  ·····  0:00      ││ Kiran ■■■■·  2:29       ││ Wren  ·····  0:00       │
│ Ines  ·····  0:00      ││ Lucie ■■■··  2:20       ││ Ines  ·····  0:00 ♥L    │
│ Pip   ·····  0:00 ♥N   ││ Noah  ·····  0:00       ││ Pip   ·····  0:00 ♥N    │
│ Att 37 +15  Def 26 +8  ││ Att 36 +14  Def 42 +24  ││ Att 32 +10  Def 33 +15  │
╰────────────────────────╯╰─────────────────────────╯╰─────────────────────────╯
 1 2 3 send a group out   a-z sit   ? help   q quit
```

Each card shows its children's tiredness, their time today and their friends in the group. Its last
row has the group's attack and defence, and how each measures up to the opponents coming out. On the
bench, `▸` marks whoever has played least this season. Yuri is away for now with a mishap.

| Key | What it does |
|-|-|
| `1`, `2` or `3` | It sends that group out. |
| Space | It skips to the whistle, or turns the help's page. |
| A child's initial | At a whistle, it sits that child down or brings them back. |
| Enter | It closes the help, or moves on after a game. |
| `n` | On a season's summary or the career page, it starts a new career. |
| `?` | It shows the help. |
| `q` | It quits. |

The same seed and the same moves always give the same career, but `--seed` alone saves nothing. To
keep a career, start the game in one of these ways:

    tmp/main                       # This resumes your career, or starts one.
    tmp/main --save FILE           # This does the same in a file of your choice.
    tmp/main --seed 5 --save FILE  # This starts that seed's career in FILE, or resumes it.

## Scoring
A season is worth 100 points. No game, and no season, scores below 0 for fairness.
- **Winning is worth 50.** A win earns 10, and a tie earns 5.
- **Fair games are worth 25.** A game earns 5, less 1 for each minute, or part of one, that each
  child is short of 5:30. So 5:29 to 4:30 costs 1, and 4:29 to 3:30 costs 2. An even share is 6:49.
- **An even season is worth 25.** It loses 1 for each full 40 seconds between the children who have
  played most and least.

If any child plays less than 2:45 in a game, the promise is broken for the season, and later games
don't mend it. That takes no further points, but no total will then earn you praise.

Time that a child loses to a mishap counts against the points and the promise, even in the rare game
where it can't be made up.

## Sitting a child down
At a whistle, press a child's initial, in either case, to get three cards without them. Their row on
the bench says "(sitting)". They stay there until you press it again, another initial sits that
child instead, or the game ends. It's ordinary bench time: they recover, and the points and the
promise count the minutes that they lose.

Sitting takes no time and brings no new luck. At one whistle, the same child always gives the same
cards, and changing your mind back leaves the game as it was. The initial of a child who's away with
a mishap does nothing. If that's the child you had sat down, and you sit another and bring them back
before you pick, the first is sitting as before.

The child with the least ice time is always on a card. So while every other available child has
played more, today or this season, the row says "(can't sit)" and you get the usual cards. That
holds even for a child who has played most today. The child sits again at the first whistle where
they're no longer alone in having played least.

## A career
A career is three seasons, worth 300 points. The minutes you give now make the team you get later.
- Maya, Owen and Tess move up an age group after year 1. Kiran, Dez and Lucie do after year 2, if
  they're still here. A newcomer takes each one's row.
- Any other child who played less than 2:45 in a game that year quits hockey, and a newcomer with 10
  for attack and defence takes that row.
- Everyone else comes back with all that they've learned, and still friends with the others who do.
- Ice time, the points and the promise start afresh each year. The same rivals return, with 3 more
  for attack and defence each year.

After year 3, the career page shows each year, the total, how many children quit, the seed and your
best finished total. Pressing `n` there or on a summary starts a new career with a random seed, and
keeps the best total. It asks first if this career is unfinished.

## Saving
The save is `~/.local/share/everybody-gets-a-shift/career`, unless `--save` names another file. The
game opens on the help, and then returns to where you left off, with the same child sitting. A pick
is final: if you quit during a shift, or the program is killed, you come back to where that shift
ends.

If saving fails, or there's no home folder, play goes on, and the last good save survives. The
bottom row says "Not saved" until a save succeeds. `q` then tries the save again. If that fails too,
it asks first whenever you've picked since the last good save, even if that career is finished or
`n` has replaced it. With `--seed` alone, `q` asks only when an unfinished career has picks.

The game looks at the save only when it saves, so `q` doesn't check one that last succeeded. If
something removes the file after your last move, there's no warning and no question.

A file is refused if it can't be read, if its folder can't be entered, if it's a link that leads
nowhere, if it isn't an intact save, if another copy of the game is using it, or if its seed isn't
the one that `--seed` gives. The game then prints why, exits with 1, and leaves the file as it was.
To start over from a damaged save, move it or remove it.

To keep your save in a synced folder, quit the game, move the save there, and leave a link in its
place. The game saves through the link. Its whole folder can be a link too.

    mv ~/.local/share/everybody-gets-a-shift/career ~/Sync/career
    ln -s ~/Sync/career ~/.local/share/everybody-gets-a-shift/career

### Known limits
Stet's runtime prints a line of its own in two cases.
- If a link leads into a folder that can't be entered, a line about its limits comes before the
  game's refusal.
- If a save was denied, a line says so on exit, even if a later save succeeded.

## What's proved, and what's only tested
A rule that's proved holds for every seed and every move, and `stet prove --thorough` checks that.
One that's tested has held in the cases that `stet test --thorough --scripts` tries. The proofs are
about the game's own records, so **what's drawn, and which key does what, are only tested.**

### The three rules in SPEC.md
1. **Proved:** The skaters' recorded seconds total five times the seconds played, today and over the
   season.
2. **Proved:** At every whistle, the first group includes an available child with the least ice time
   this season, and one with the least today, whoever is asked to sit.
3. **Proved:** Resting never makes a child more tired, whether it's on the bench, at an intermission
   or between games.

### The three groups
- **Proved:** At least eight children are available, which means not recorded as away with a mishap.
  There are always three different groups, each of five different children who can go on.
- **Proved:** The second group is "Hold the lead" when your team is ahead, and "Go for a goal"
  otherwise. The third has a pair of friends whenever two are available and neither is sitting.
- *Tested:* The record of who's away is kept rightly, the second group's children suit its job, and
  there's always a pair of friends for the third when nobody sits.

### A shift
- **Proved:** Until the whistle, each second goes to the five who were picked, and to nobody else.
  Skipping to the whistle keeps to that, and can't run forever or leave play going.
- **Proved:** Play stops at the end of every period, and nothing else ends a shift in under 8
  seconds.
- *Tested:* A shift ends the same way whether it's watched or skipped. The puck, the whistles, the
  rivals and new friendships follow the rules in NOTES.md.

### Tiredness and learning
- **Proved:** A child's skills change only with time on the ice, and more time never lowers them.
- **Proved:** Tiredness never raises a child's skills, and leaves at least half, rounded down.
- *Tested:* A tired child plays at those lower skills. Children tire, recover and learn at the rates
  in NOTES.md.

### Sitting
- **Proved:** A sitting child is in no group, gets no ice time, and gets no more tired.
- **Proved:** An available child who's asked to sit does so exactly when they aren't alone in having
  played least. Nobody else sits. The request lasts from whistle to whistle, and no game starts
  with one.
- **Proved:** At the whistle where you sit a child, only who sits and the groups change. Trying
  another child first makes no difference.
- **Proved:** If the child who's asked to sit is away as the whistle blows, bringing back one who
  took their place asks the first again, however many were tried.
- *Tested:* Changing your mind back returns the earlier cards, and leaving a child sitting doesn't
  change the luck at later whistles.

### Points and the verdict
- **Proved:** From a game's recorded times, its fairness is worked out as "Scoring" says.
- **Proved:** The promise is broken exactly when a recorded game has a child under 2:45. The child
  who's named had the shortest game. A tie goes to the earliest game, and then to the first child on
  the bench.
- **Proved:** The verdict counts the promise as kept exactly when it's unbroken and fairness is 40
  or more, and the season as a winning one exactly when it has more wins than losses. A season
  that's both is Coach of the Year exactly when it has 90 points or more, and no other is.
- *Tested:* Every game is recorded, with the right times and goals. The points for winning and for
  an even season are right, and so are the totals, the verdict's words and the parents' moods.
- *Tested:* The choices matter. Over forty seasons, a coach who weighs the matchup, the score and
  the time owed beats one who picks at random, always the strongest, or always the first group.

### From game to game, and year to year
- **Proved:** Each new game is made at 0-0, with everyone fresh, and with the season's ice time and
  the friendships as the last game left them.
- **Proved:** A child who's due to move up does. Any other with a recorded game under 2:45 quits.
  Neither is on the next year's team, and no two teammates share a name.
- **Proved:** Every other child is back in the same row, with exactly the skills that they ended
  with. The new year has no games played, no ice time, and nobody tired.
- **Proved:** A finished career raises your best total if it beats it, and never lowers it. An
  unfinished one leaves it alone.
- *Tested:* Enter goes on to that new game or year. The newcomers have the right skills and names,
  the right friendships last, a career counts as finished at the right page, and `n` keeps the best.

### Saves
- **Proved:** On starting with a save, a new career opens only if the disk says that there's no such
  file, and never because looking or reading failed.
- **Proved:** Once a save has failed, only another attempt can clear that, or forget that you've
  picked since the last good one.
- *Tested:* Quitting and resuming never changes a career, and saves from earlier releases resume to
  the same game.
- *Tested:* The right files are refused, links are followed, and a broken link isn't taken for no
  file. The last good save survives a full or failing disk, a kill, a power cut and a second copy.
- *Tested:* "Not saved" is shown for as long as saving fails, and `q` saves or asks as it should.

### Stopping with an error
- **Proved:** Setting up a game's first whistle, changing lines and sitting a child at a whistle
  never stop with an error.
- *Tested:* Nothing else does, such as moving the puck or drawing. The proofs above are about the
  steps that finish.
- *Checked on every call:* Picking and sitting come at a whistle, a second is played during a shift,
  and the next game or year starts after the last has ended.

## Changing the game
SPEC.md is the owner's brief, and NOTES.md has the rules that must always hold and the small ones
that aren't here.

Many tests pin the figures from chosen seeds, so retuning the game means updating those. A save
holds only a seed and the coach's moves, so retuning also changes the careers that are already
saved. The old saves in src/golden are there to catch that.

| File in src/ | What it's for |
|-|-|
| child, roster, team | Tiredness and growth, the children's names, and the record of ice time |
| friends, mishaps | Who is friends with whom, and who can't go on |
| offers, sitting | The three groups at a whistle, and the child who's kept out of them |
| rivals, strength, play | The opponents, how good a line is, and the puck |
| game, season, scoring | One game, five of them, and the points and the verdict |
| departures, career | Who leaves after a year, and three years with the moves that made them |
| save, save_file | A save's bytes, and its file and lock |
| save_status, saving | Whether the career is saved, and writing it when it's due |
| app, view, main | The interface's state, its keys, and the terminal |
| look, the `_view` files | Shared styles, and each part of the screen |
| commentary, parents | The play-by-play, and what's said in the lobby |
| points.tests, quitting.tests | The points for chosen seeds, and `q` with `--seed` alone |
| coaches.tests | Playing on without a screen, for other tests |
| screens.tests | Pressing keys and reading the screen back, for other tests |
| stopwatch.tests | A separate count of the ice time, which the screens are held against |

Other tests sit beside the module that they check. saving.tests runs the whole program on a
simulated machine, and test/run.stet runs the built one on a real terminal.
