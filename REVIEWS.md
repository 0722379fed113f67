# Reviews

## 2027-01-07, at 2bde42c

### What I tried
All of this ran the built program on a terminal, apart from the two counts over many seeds, which
called `Career` directly.
- Twelve whole careers with random picks and sitting: about 4,500 whistles, 1,370 changes of mind and
  210 kills, each followed by a resume. At each whistle I checked the screen for the five-times
  total, the least ice time on card 1, rest, and the sitting child. All held.
- 3,000 careers of card 1 throughout. None broke the promise, and the shortest game was 3:05.
- Saves that were cut short, doubled, altered, empty, removed or replaced during play, or reached
  through links. A second copy under each name. A pipe, a device and a folder as the save. `q`,
  Ctrl-C, SIGHUP, SIGTERM and SIGKILL straight after a pick.
- The largest and smallest seeds, Alt and Ctrl with initials, a paste, 1,001 initials at once, and
  keys in a small window or behind a question.
- Not tried: files that the user may not read or write, and a full disk.

### Bugs
**1. If the usual save is a link to another folder, the career isn't resumed, and a new one opens in
its place.** That's the ordinary way to keep a save in a synced folder.

    mkdir -p ~/Sync ~/.local/share/everybody-gets-a-shift    # with no career there yet
    tmp/main --seed 7 --save ~/Sync/career                   # Enter, eight shifts of 1, q
    ln -s ~/Sync/career ~/.local/share/everybody-gets-a-shift/career
    tmp/main                                                 # Enter

- **Right answer:** the bench at 1-4, with 4:37 left in the 2nd period. README.md says that the game
  resumes the save at that path, and this one is intact and writable. If the link can't be followed,
  the game should refuse it, print why and exit with 1.
- **What it did:** it opened a new random career at 0-0 and 5:00, and does so on every run. The only
  sign is "Not saved: can't write", which doesn't say that there's a career it didn't read. Nothing
  that's played then is saved. The old save is unharmed.
- `--save` with that link's path does the same. These all resume: `--save` with a link elsewhere to
  the same file, a link within the game's folder, and the whole folder as a link.

### For the owner to decide
Both look deliberate, and NOTES.md has them.
1. **The child who has played most today sometimes can't sit.** With `--seed 2`, pick 1 until game 2
   has 2:40 left in the 3rd period, and press `m`. Maya has 5:57, the most on the team, but her
   season's 12:16 is the least by a second. Her row says "(can't sit)", and she's on cards 1 and 2.
   The ticket was written for sitting just this child. In 300 first years of card 1 throughout,
   today's leader couldn't sit at 4% of the whistles after the first period. With card 2 throughout
   it never happened. This is part of the open question in NOTES.md.
2. **While the sitting child is away with a mishap, a change of mind can't be taken back.** With
   `--seed 7`, play ten shifts of 2, press `m`, and play five more. Maya's row says "(lost mitt)".
   Press `t`, `t` and `m`, which gives back the same screen. Two more shifts of 2 later, Maya is on
   card 2, where without those keys she's still sitting. Rule 14 and README.md say, with no
   exception, that changing your mind back leaves the game as it was. But the ticket also says that
   the initial of a child who's away does nothing.

## 2027-01-07, at fd0f80d

This looks where the review above didn't. The code is the same, so that review's bug and questions
are still open.

### What I tried
All of this ran the built program on a terminal, apart from the two counts over many seeds, which
called `Career` directly.
- Saves and folders that can't be read, written, listed or entered, and then can again during play.
  Two copies on a read-only save. Writes cut short by a limit on file size, which stood in for a
  full disk. The last good save always survived.
- The save's folder removed, replaced or made during play. Twenty-one odd names for `--save`. A home
  folder that's unset, empty, missing, relative, linked or not UTF-8.
- A second career after a finished one, with a restart between them. It kept the best total.
- Arrows, function keys, mouse and focus reports, the terminal's own replies, and letters outside
  ASCII. None sat a child or picked a card. Resizing and stopping the program during a shift.
- 2,000 careers with sitting, about 750,000 whistles. None panicked, and the third card always had a
  pair when nobody sat. Each save came back with the same results, and the largest was 3,493 bytes.
- 60,000 careers of card 1 throughout. Eleven broke the promise, as in the first question below.
- Not tried: a disk that's really full, and files that belong to another user.

### Bugs
**1. With no home folder, "Not saved" disappears for good after `n`, though nothing is saved.**

    env -u HOME tmp/main    # Enter, play year 1, and on its summary press n and then y

- **Right answer:** the bottom row still says "Not saved: no folder". NOTES.md says that the game
  "plays, and says so, with no home folder", and that the row says so until a save succeeds.
- **What it did:** it showed the warning through year 1, and never after the `y`. The screen then
  looks just as it does when saving works. I played the new career's three years to "Best finished
  career  208 of 300", and `q` quit without asking. That career and its total were never saved.
- An empty `HOME` does the same, and `n` after a finished career doesn't bring the warning back.
  `q` does still ask during an unfinished career. With a home folder that can't be used, such as
  `HOME=/dev/null`, the warning stays.

### For the owner to decide
All three look deliberate, and NOTES.md or README.md has the rule behind each.
1. **Mishaps can break the promise, and make a child quit, for a coach who always picks "Owed a
   turn".** With `--seed 3188`, pick 1 throughout. In game 1, three mishaps keep Dez away for 10:56
   of the 15:00. Dez goes on at every whistle where that's possible, except the opening faceoff, and
   plays 1:30. The lobby says "Your promise is broken", and Dez quits hockey that summer. NOTES.md
   says that time missed this way "has to be made up", but after the first mishap it couldn't be.
   It's rare: card 1 throughout broke the promise in 11 of 60,000 careers.
2. **If saving fails at the end of a career, `q` loses the result without asking or trying again.**
   With `--seed 2 --save FILE`, pick 1 throughout, and make writes fail from the start of year 3.
   The career page shows 200 of 300, and "Not saved". Let writes work again, and press `q`. It quits
   at once, and the next run is back at year 3's first whistle. Only a move tries the save again,
   and the only move on that page is `n`, which keeps the best total but replaces the career.
3. **A career in a folder that can't be entered is passed over, where one in a file that can't be
   read is refused.** Save a career, `chmod 644` the game's folder, and run `tmp/main` as a user
   whom that stops. It opens a new random career with "Not saved: can't write", which doesn't say
   that there may be one that it couldn't read. The old save is unharmed. NOTES.md allows this for
   a `--save` folder, and doesn't mention the usual one. To a player, it looks just like the first
   review's bug.
