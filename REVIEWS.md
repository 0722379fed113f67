# Reviews

## 2027-01-07, at 2bde42c

### What I tried
All of this ran the built program on a terminal, apart from the two counts over many seeds, which
called `Career` directly.
- Twelve whole careers with random picks and sitting: about 4,500 whistles, 1,370 changes of mind and
  210 kills, each followed by a resume. At each whistle I checked the screen for the five-times
  total, the least ice time on card 1, rest, and the sitting child. All held.
- 3,000 careers of card 1 throughout. None broke the promise, and the shortest game was 3:05.
- Saves that were cut short, doubled, altered, empty, removed or replaced during play, or reached
  through links. A second copy under each name. A pipe, a device and a folder as the save. `q`,
  Ctrl-C, SIGHUP, SIGTERM and SIGKILL straight after a pick.
- The largest and smallest seeds, Alt and Ctrl with initials, a paste, 1,001 initials at once, and
  keys in a small window or behind a question.
- Not tried: files that the user may not read or write, and a full disk.

### Bugs
**1. If the usual save is a link to another folder, the career isn't resumed, and a new one opens in
its place.** That's the ordinary way to keep a save in a synced folder.

    mkdir -p ~/Sync ~/.local/share/everybody-gets-a-shift    # with no career there yet
    tmp/main --seed 7 --save ~/Sync/career                   # Enter, eight shifts of 1, q
    ln -s ~/Sync/career ~/.local/share/everybody-gets-a-shift/career
    tmp/main                                                 # Enter

- **Right answer:** the bench at 1-4, with 4:37 left in the 2nd period. README.md says that the game
  resumes the save at that path, and this one is intact and writable. If the link can't be followed,
  the game should refuse it, print why and exit with 1.
- **What it did:** it opened a new random career at 0-0 and 5:00, and does so on every run. The only
  sign is "Not saved: can't write", which doesn't say that there's a career it didn't read. Nothing
  that's played then is saved. The old save is unharmed.
- `--save` with that link's path does the same. These all resume: `--save` with a link elsewhere to
  the same file, a link within the game's folder, and the whole folder as a link.

### For the owner to decide
Both look deliberate, and NOTES.md has them.
1. **The child who has played most today sometimes can't sit.** With `--seed 2`, pick 1 until game 2
   has 2:40 left in the 3rd period, and press `m`. Maya has 5:57, the most on the team, but her
   season's 12:16 is the least by a second. Her row says "(can't sit)", and she's on cards 1 and 2.
   The ticket was written for sitting just this child. In 300 first years of card 1 throughout,
   today's leader couldn't sit at 4% of the whistles after the first period. With card 2 throughout
   it never happened. This is part of the open question in NOTES.md.
2. **While the sitting child is away with a mishap, a change of mind can't be taken back.** With
   `--seed 7`, play ten shifts of 2, press `m`, and play five more. Maya's row says "(lost mitt)".
   Press `t`, `t` and `m`, which gives back the same screen. Two more shifts of 2 later, Maya is on
   card 2, where without those keys she's still sitting. Rule 14 and README.md say, with no
   exception, that changing your mind back leaves the game as it was. But the ticket also says that
   the initial of a child who's away does nothing.
