# Reviews

## 2027-01-07, at 2767c59

Tried, through the built program:
- 100 whole careers (7,000 weeks) of random rests, deals, swaps and plans, some stopped and resumed.
  An outside script checked the screens against each other: who rests and plays, when substitutes
  come on, the score, the passes that pairs gain, and the money. All of those agreed.
- Rests together with buying, selling and `swap`, and 1,120 ways to rest two starters at once.
- Saves that were empty, cut short, behind a link, replaced in use or shared by two runs, and 30
  runs that were killed. Also the extreme seeds, CRLF, a 50 MB line, and the game piped into itself.
  Nothing crashed or was lost. Hand-edited saves and those of older builds weren't tried.

### Bug
**`buy` says that a signing "starts on the bench", and then they start the match.**

    printf 'rest sparks\nbuy neal yes\nplay\nmoves\nplayer neal\n' | tmp/main --seed 1

- Right answer: what `buy` says agrees with who plays. NOTES.md says "A signing starts on the bench",
  and its rule 9 that a player who was shown on the bench gains passes only by coming on. Either Neal
  is on the bench, or `buy` says that Neal will stand in.
- What it did: it printed "Sparks is resting, so Dale stands in", and then "Neal knows nobody here,
  and starts on the bench". With no other word, Neal started, Dale didn't play, and Neal gained passes
  with Gill, Alcock and Yates, though no substitution was made. `lineup` does show Neal, if it's asked.
- It happened in 98 of 442 random signings made while someone was resting, and in none of the 486
  others.

### For the owner to decide
1. **Should `sell` warn that the player is this week's stand-in?** With `--seed 1`, `rest yates` has
   Dale standing in. `sell dale` and `sell dale yes` both say "The first team is untouched." That's
   true of the first choice, but West now starts, and this week's strength falls from 94.0 to 89.6.
   The sale can't be undone.
2. **Should several stand-ins be chosen together?** README.md named "the best of their kind" as only
   tested. With `--seed 33`, `rest mead`, `rest hicks` and `lineup` put Tuck, a midfielder, in defense
   and Chen, a defender, in midfield, for a strength of 80.2. The other way round it's 87.8, as
   `sub chen mead 90` shows. Exchanging the two stand-ins gave a stronger team in about a third of the
   1,120 cases. Each is the best for the place being filled, so this may be meant, and a change that
   covered absences too would alter games that have no rests.
3. **Should the game still advise `swap` for choosing a stand-in?** With `--seed 1`, `rest yates` and
   `swap dale west` get "To choose a stand-in, swap them with the absent player." Doing so, with
   `swap west yates`, leaves Yates on the bench after the rest is over. That's the slip that `rest`
   was added to prevent. An understudy, by `sub`, would keep Yates's place.

## 2027-01-07, second review, at eb66fd8

The code hasn't changed since the review above, so its bug and its questions still stand. This one
looked elsewhere, through the built program:
- 3,259 saves written by six older builds, from the first that had `--save`. All opened with the same
  table, fixtures and last match, and could be played on. 100 careers without rests printed just what
  an older build printed, half of them with substitutions.
- 6,000 saves with one to three bytes forged and the checksum mended. Each was refused and left alone,
  or else was played on and opened again.
- 300 random careers, checked against NOTES.md by an outside script: prices, bids, who buys, income,
  aging, absences, ties in the table, the rivals' keepers, and the figures in `report` against `moves`.
  Also the rivals' training in 30 seasons, and 3,000 careers with no orders. Only the bids disagreed.
- 200 races of two sales on one save, a save that can't be written, failed output, and odd paths.
  Nothing was lost. `--save` on a named pipe just waits. A read-only save couldn't be tried as root.

### Bug
**A window that opens while we have 14 players has no bid, even once we're free to sell.** It's a small
one, which costs the manager a better price and gives no sign of it.

    printf 'sell hunt yes\nsell pike yes\nplay 7\nbuy neal yes\n\nsell hale\n' | tmp/main --seed 1

- Right answer: a bid for one of our starters, which can be taken once Neal makes us 15. NOTES.md says
  "In each window one rival that can afford to bids the full asking price for one of our starters",
  with no exception for the size of our squad. Stoke Parva have £2,785 and room. A bid that's
  already been made does outlast a spell at 14: `sell hunt yes`, `sell pike yes`, `buy neal yes` and
  `sell gill` still get the bid of £335.
- What it did: the winter window showed no bid, before or after the signing, and each of the nine
  starters who aren't retiring fetched only bare value, such as £325 for Hale. Without `sell pike yes`,
  Abbots Leigh bid £540 for Hale.
- It happened in 235 of 3,000 windows, and every one of those opened with 14 players.

### For the owner to decide
1. **Should trying a formation be able to spoil the first choice?** With `--seed 176`, `formation 4-3-3`
   and then `formation 4-4-2` take the strength from 108.7 to 95.1, with the same eleven in the same
   shape and a midfielder at fullback. `auto` gets back only to 100.0, and then "wouldn't change a
   thing". There's no preview or undo, so the manager has to remember the old places and `swap` them
   back. Of 600 such round trips, 22 lost more than 3. NOTES.md does say "one change at a time".
2. **Should several successors be chosen together?** This is question 2 above, but for retirements,
   where it lasts. With `--seed 241`, `play 7`, `play 7` and `next` put Eames, a midfielder, in defense
   and Dawes, a defender, in midfield, for a strength of 84.3. `swap dawes eames` makes it 90.3. `next`
   doesn't say that they're out of position. Two successors were crossed in 11 of 300 idle careers.
3. **Should the game say that the home side has an advantage?** Each of its pairs is 4 stronger, which
   isn't in the strength that's shown, and neither `help`, README.md nor NOTES.md mentions it.
