# Notes

## Open questions
None.

## Rules that must always hold
1. Understanding belongs to one pair of players, and grows only when those two pass to each other in
   a match or train together. Every goal comes from a recorded sequence of passes, and every completed
   pass counts. Each pass, interception and goal belongs to the eleven on the pitch at that moment, so
   a player who was shown on the bench gains passes only by coming on. Nobody who has gone off comes
   back.
2. Understanding lasts. Nothing takes it away, and a transfer gives none to a player's new teammates.
3. Understanding matters more than talent: poor players who know each other beat good strangers.
   That goes as far as a gap of 5 in talent, where a side with understanding 71 wins about 7 in 10 of
   its decided matches. It needn't beat the widest. It wins about 6 in 10 at a gap of 6, 4 in 10
   at a gap of 7, and 1 in 10 at a gap of 9.
4. Each club meets every other once at home and once away in a season.
5. The table matches the results exactly.
6. No club spends money that it doesn't have, or is left unable to field eleven different players of
   its own.
7. The team that's shown for a club's next match is the team that starts it, each in the place shown,
   unless the manager gives an order that changes it. `next` counts as one. That goes for what `buy`
   and `sell` say about who plays this week, which agrees with `lineup` after the deal. In the match,
   our team changes only as the plan shown says, and rivals make no substitutions.
8. The game never picks an outfield player for goal while a keeper is free to play there, or a keeper
   for another place while an outfield player is free. An understudy is the manager's pick.
9. A resting player takes no part in that match, and is back for the next, unless they're absent by
   then. Rivals rest nobody.
10. Trying other formations and coming back, with no other order between, never leaves a worse team
    by `auto`'s measure.
11. Every window has a bid if a rival could make one, whatever the size of our squad. It can be taken
    at its price until the window shuts, whatever other deals we make, so long as we're allowed to
    sell that player.
12. Every save that the game writes can be read again. One that could crash the game is refused when
    it's opened, whatever its checksum, and is left alone.

## Other rules that a player would notice
README.md explains the words, and gives the rules that aren't here.

### The league and its matches
- A win is 3 points and a draw 1. Clubs that are level on points, goal difference and goals scored
  stay in a fixed order, with ours first.
- Three seasons are played unseen before the manager arrives, by the same rules, and all of the
  starting understanding comes from those. Our side always has a central midfielder of 33 with talent
  4 at most.
- Understanding is 100 × n / (n + 100), rounded down, where n is a pair's passes plus 12 for each
  session. A match uses it as it stood when the match began, even for a substitute. It's still there
  if the pair is reunited at another club. Two who share a pitch and exchange no passes gain none.
- Only neighbors pass to each other, and they favor those they know. Understanding also helps them to
  defend, and makes a shot better for the pass that set it up.
- Out of position, a player loses 2 talent for each line, down to 1. Going into or out of goal leaves 1.
- A player may be in several training pairs. The plan stands until it's changed, except that a pair
  is dropped when either player leaves. `coach` sets it once, and nobody trains without one.
- An absence lasts up to three weeks, and another may follow at once. The winter break and the summer
  end all absences.

### Picking the team
- A keeper who isn't in goal is misplaced, and so is an outfield player who is. The "best" team has
  the fewest of those. Between teams that are level, it goes by strength, plus the keeper's talent and
  0.3 of each forward's. So if nobody of the right kind is free, the best of the others plays.
- `auto` and `formation` make one change at a time while the team gets better, so strength alone may
  fall. They count absent and resting players.
- If we're already in the shape that it names, `formation` starts from the players' places now. In a
  new shape with no places to go back to, it starts with them in the same order from the keeper
  forward.
- `swap` may put anyone anywhere, and they play there. A first choice stands until it's next picked,
  so nobody in it is free to stand in elsewhere. `swap` refuses two reserves. If anyone is standing
  in, it then advises choosing a stand-in with `sub`, and `unsub` afterwards, which leaves the first
  choice as it is.
- A planned substitution makes its reserve an understudy whatever its minute and condition, so long as
  the reserve is fit, still ours and outside the first choice. Understudies are placed first, as
  stand-ins and as successors. Then each other gap gets the best reserve for it, one place at a time,
  even if two would do better the other way round. That may be another player's understudy.
- Stand-ins are chosen before the week's training, so a session can't win a place until the next week.
- `lineup` and `partners` show this week's team. The holes in `squad` and the neighbors in `player`
  are the first choice's, and `squad` marks a reserve who plays this week as a stand-in.

### Rests
- `rest` leaves any fit player of ours out of our next match, and they're treated as absent for it, so
  they aren't on the bench and `coach` goes by the team without them. The rest ends when that match is
  played, when the player is sold, or by `unrest`, and in no other way. A resting player is as likely
  as any other to be absent the week after.
- `rest NAME` refuses a wrong form first. Then come the name, a season that's over, an absent player,
  and a rest that would leave fewer than eleven to play. Resting someone twice changes nothing.
  `rest` alone and `unrest` answer at any time.

### Substitutions
- `sub` plans for any reserve to come on for any first-choice player, from a minute of 2 to 90. An
  entry stands until `unsub` drops it or either player leaves the club, and a `swap` doesn't turn it
  round. It's idle, and marked "(not this week)", unless the one to go off starts this week, even as a
  stand-in, and the one to come on is fit, isn't resting and doesn't start.
- `sub` refuses a wrong form first, which includes an unknown condition. Then come the names, the
  minute, two players who aren't a first choice and a reserve, one who is in the plan, and a full plan.
- A change is made before the first kickoff or goal kick, by either side, in its minute or later, at
  which its condition holds. The second half's kickoff is in minute 46. `ahead` means that we lead,
  `behind` that we trail, and `settled` that either side leads by two or more. `report` and `moves`
  show the change just before the move that follows it, with that move's minute.
- A substitute takes the same place for the rest of that match only. Except in goal, they gain a point
  of talent in that place for each whole 15 in the minute in which they come on, up to a talent of 10.

### Transfers
- A player's value goes by talent and age. The asking price is a quarter more, plus £15 for each point
  of the hole. We pay a rival its asking price. The richest rival with room pays bare value for one of
  ours, if it has the money.
- A window has one bid at most, made as it opens. It's the asking price, from a rival with the room
  and the money, for a first choice of ours who isn't about to retire, hasn't moved this season and
  isn't our last keeper. It's still shown while the sale has to wait for a fifteenth player or an
  `unrest`. While that player is ours, the bidder is passed over as the buyer of any other, if the
  purchase would leave it without the room or the money for its bid. The buyer is then the richest
  with room of the other six, and if that club can't take the player, the sale is refused.
- That a sale would leave fewer than eleven to play is given as the reason only if nothing else stops
  it.
- A signing joins the reserves, and may stand in at once for a resting player.
- `buy` says that a signing starts on the bench unless they'll stand in, and `sell` says that the first
  team is untouched unless the player is a first choice or a stand-in. If a deal has anyone stand in
  for a player for whom they didn't before, it ends by naming each, in `lineup`'s order, and then
  this week's strength before and after. Its other strengths are the first choice's.

### From year to year
- We start with £600, and each summer get £300 plus £20 for each club that finished below us. There
  are no wages, and the manager can't be sacked.
- Players may gain a point of talent each summer up to 23, may lose one from 32, and retire after
  their season at 35. Youths of 17 fill a squad to 16, and one joins any squad that has no keeper.
- Rivals buy from each other on talent alone, and each summer pick their teams again and release
  reserves above 16 players, so `next` can change any club's team. A released player leaves the game,
  and one who is 35 by then counts as retired.
- Reports are kept for the current season, and final tables for all five.

### Saves and exit codes
- An older save opens with no substitutions, rests or places to go back to, if its version had none.
  Its first choices stand until they're next picked, even with a player misplaced, and its open window
  gains no bid. If its bidder has already lost the room or the money, that bid is off until it has
  them again, and meanwhile the player fetches bare value.
- A save is refused as damaged if its squads, plans or calendar break the rules here or in README.md,
  if it mentions a player who never was, or if it has any of these:
  - an age outside 17 to 35, an absence too long for its excuse, a name that isn't 1 to 20 letters,
    or a surname that starts another current player's
  - edited surnames that start, or are started by, so many of the game's own that a youth could be
    left without one
  - a match record that can't be reported, or a pair with fewer passes than this season's records show
  - a change in a match that no plan could have made: a rival's, a fourth, one that isn't before a
    kickoff or goal kick, or one that doesn't bring a new player on for a starter who is still playing
  - a rest that couldn't have been given: a rival's, an outsider's, an absent player's, the same one
    twice, one after the season's last match, or one that leaves fewer than eleven to play
  - places that are remembered for one shape, but are in another
  - a final table that's incomplete, out of order or doesn't add up
  - more than a billion passes or sessions for a pair, rolls of the dice, or pounds for the average
    club. That limit rises by a million with each week and each summer.
- The exit code is 2 for a wrong option, including a `--seed` that isn't the saved game's. It's 1 if
  the save file can't be read or written, or another run has changed it, or if input or output fails.
