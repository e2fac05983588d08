# Notes

## Open questions
None yet.

## Rules that must always hold
1. Understanding belongs to one pair of players. It grows only when those two pass to each other in
   a match or train together, and every completed pass counts.
2. Understanding lasts. Nothing takes it away, and a transfer gives none to a player's new teammates.
3. Every goal comes from a recorded sequence of passes among the eleven who were on the pitch.
4. Each club meets every other once at home and once away in a season.
5. The table matches the results exactly.
6. No club spends money that it doesn't have, or is left unable to field eleven different players of
   its own.
7. Understanding matters more than talent: poor players who know each other beat good strangers.
