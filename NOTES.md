# Notes

## Open questions about the spec
- **Who plays goal?** The spec counts only skaters. All eleven children skate, and the league lends
  each team a goalie, who isn't yours to coach.
- **Least ice time over what span?** It could be the season or today's game, so both hold: one group
  has the child with the least for the season and the child with the least today.
- **What makes a child unavailable?** A small mishap, such as a broken lace, that lasts a few
  whistles. Nobody misses a whole game, and the team is never short-handed.

## Rules that must always hold
1. The skaters' recorded seconds total five times the seconds played, today and over the season.
2. One of the offered groups includes the available child with the least ice time.
3. Resting never makes a child more tired.
4. A child improves only through minutes on the ice, and never gets worse by playing.
5. Every whistle offers three different groups, each of five different children who can go on.
6. The five I pick are the five who get the time, until the next whistle.
