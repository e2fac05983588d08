# Reviews

## 2027-01-07, at 2767c59

Tried, through the built program:
- 100 whole careers (7,000 weeks) of random rests, deals, swaps and plans, some stopped and resumed.
  An outside script checked the screens against each other: who rests and plays, when substitutes
  come on, the score, the passes that pairs gain, and the money. All of those agreed.
- Rests together with buying, selling and `swap`, and 1,120 ways to rest two starters at once.
- Saves that were empty, cut short, behind a link, replaced in use or shared by two runs, and 30
  runs that were killed. Also the extreme seeds, CRLF, a 50 MB line, and the game piped into itself.
  Nothing crashed or was lost. Hand-edited saves and those of older builds weren't tried.

### Bug
**`buy` says that a signing "starts on the bench", and then they start the match.**

    printf 'rest sparks\nbuy neal yes\nplay\nmoves\nplayer neal\n' | tmp/main --seed 1

- Right answer: what `buy` says agrees with who plays. NOTES.md says "A signing starts on the bench",
  and its rule 9 that a player who was shown on the bench gains passes only by coming on. Either Neal
  is on the bench, or `buy` says that Neal will stand in.
- What it did: it printed "Sparks is resting, so Dale stands in", and then "Neal knows nobody here,
  and starts on the bench". With no other word, Neal started, Dale didn't play, and Neal gained passes
  with Gill, Alcock and Yates, though no substitution was made. `lineup` does show Neal, if it's asked.
- It happened in 98 of 442 random signings made while someone was resting, and in none of the 486
  others.

### For the owner to decide
1. **Should `sell` warn that the player is this week's stand-in?** With `--seed 1`, `rest yates` has
   Dale standing in. `sell dale` and `sell dale yes` both say "The first team is untouched." That's
   true of the first choice, but West now starts, and this week's strength falls from 94.0 to 89.6.
   The sale can't be undone.
2. **Should several stand-ins be chosen together?** README.md named "the best of their kind" as only
   tested. With `--seed 33`, `rest mead`, `rest hicks` and `lineup` put Tuck, a midfielder, in defense
   and Chen, a defender, in midfield, for a strength of 80.2. The other way round it's 87.8, as
   `sub chen mead 90` shows. Exchanging the two stand-ins gave a stronger team in about a third of the
   1,120 cases. Each is the best for the place being filled, so this may be meant, and a change that
   covered absences too would alter games that have no rests.
3. **Should the game still advise `swap` for choosing a stand-in?** With `--seed 1`, `rest yates` and
   `swap dale west` get "To choose a stand-in, swap them with the absent player." Doing so, with
   `swap west yates`, leaves Yates on the bench after the rest is over. That's the slip that `rest`
   was added to prevent. An understudy, by `sub`, would keep Yates's place.
