# Eleven Who Know Each Other

Manage Nether Wallop, a village soccer club, for five seasons. Matches are chains of passes, and
each completed pass builds a lasting understanding between those two players. That counts for more
than talent, so a slow old midfielder may be holding the side together, and every transfer tears a
hole in it.

## Playing

    stet build
    tmp/main --save my-club

The game reads and prints whole lines. With `--save FILE` it's kept after every command, and carries
on from that file next time. `--seed N` picks the league, and the same seed and commands always give
the same game. Here is a first half-season:

    printf 'lineup\npartners\nsell dhillon\ncoach\nplay 7\n' | tmp/main --seed 1

| To | Type |
|-|-|
| Play | `play [WEEKS]`, and `next` when a season is over |
| See a side | `lineup`, `partners` or `squad`, each with an optional club, and `player NAME` |
| Pick the team | `swap NAME NAME`, `formation 4-3-3`, `auto` |
| Leave a player out of one match | `rest NAME`, `rest` to see who is resting, `unrest [NAME]` |
| Bring reserves on | `sub NAME NAME MINUTE [ahead\|behind\|settled]`, `sub` to see the plan, `unsub [NAME]` |
| Pair people for training | `train NAME NAME`, `untrain [NAME]`, `coach` |
| Trade | `market [ROLE]`, and `buy NAME` or `sell NAME`, which show the deal until you add `yes` |
| Follow the league | `table [SEASON]`, `fixtures`, `results [WEEK]`, `report [WEEK] [CLUB]`, `moves [WEEK] [CLUB]` |
| Learn what the numbers mean | `help` |
| Stop | `quit` |

A new player makes the side worse before making it better. Sign one at a time, train them with their
neighbors, and start before the veteran whom they'll replace retires. `sub` brings an heir on for part
of each match, and makes them the understudy who takes over when the veteran is absent or gone.
`rest` gives the heir a whole match, and the veteran is back for the next. A rest or a sale is refused
if it would leave fewer than eleven to play.

## What's proved

Understanding
- A week adds to each pair exactly the passes that its four records show between them. Each pass
  goes to the two who were in those places during that move, so a pair that was never on the pitch
  together gains none.
- A week adds one session to each pair in its club's plan who are both at that club and fit, resting or
  not, and none to any other. Each rival's plan is three pairs of its own fit players. That they're
  its three weakest is only tested.
- Nothing else, such as a transfer or a summer, changes a pair's passes or sessions. They never fall.
  Understanding follows from them by the formula in NOTES.md, so more of them never means less.

Teams
- Every club always has 14 to 18 players, with a keeper among them and at least eleven who are fit and
  not resting, through absences, rests, transfers and summers. Its lineup and its plans name only its
  own players.
- Naming a team never crashes for want of a substitute. Those who start for a club are its
  own, none is absent or resting, and everyone else in the first choice starts in that place.
- An understudy who is fit, still ours and outside the first choice succeeds a player who leaves.
  Unless they're resting, they also stand in. That `sell` shows this beforehand is only tested.
- Any other stand-in or successor is a keeper for goal and an outfield player for any other place,
  unless no such player is left on the bench. That they're the best of their kind, by the measure in
  NOTES.md, is only tested.
- The search behind `auto`, `formation` and the rivals' summer picks puts a keeper in goal if it's
  given one, and none elsewhere while it leaves an outfield player out. Which players it's given, and
  where a rival puts a signing, are only tested.
- Each match is started by the two teams that stood before that week's training, stand-ins included,
  with everyone in the same place. A player who was in no team gains passes that week only by coming
  on. That `lineup` prints those teams, and that nobody whom it or `squad` puts on the bench starts,
  is only tested.

Rests
- A resting player neither starts nor comes on in any match of that week. Playing the week ends every
  rest, so a first choice is back in their place for the next match, unless they're absent by then.
- A transfer ends the rest of the player who is sold, and nobody else's. Only fit players of ours
  rest, and nobody once the season is over. The way from `rest` and `unrest` to who is resting, and
  from there to the screens, is only tested.

Substitutions
- The changes in a match's record are just the entries of our plan that weren't idle before that
  week. Each is made before the first kickoff or goal kick, in its minute or later, at which its
  condition holds, and isn't made if no such moment comes. So there are none without a plan, and
  rivals have no plan. The order of changes that are due together is only tested, and so is the way
  from `sub` to the plan, and from the plan to the screen.
- In any record, a side has eleven different players on the pitch for each move, and nobody who has
  gone off comes back. That the play goes by those players' talent and understanding, and that the
  reports name them, is only tested.

The league
- Each season's fixtures have every club at home to every other exactly once, and results are entered
  in that order, with none skipped or repeated. Every club plays exactly once in each week, and a
  result stands until the summer.
- The table has each club once, with the wins, draws, losses and goals of the recorded moves, in
  order of points, goal difference and goals scored. The summer files that table, and it's never
  rewritten. Printing it is only tested.

Transfers
- A transfer is refused if the window is shut, the player isn't the seller's, has already moved this
  season or is its last keeper, the seller would go below 14, the buyer would go above 18, the
  buyer lacks the fee, or the seller would have fewer than eleven who are fit and not resting. Any
  other goes through, and the reason for a refusal is always a true one. The prices, and the way from
  a command to its deal and its message, are only tested.
- A transfer moves one player and exactly the fee. One that's refused changes nothing, and nor does
  asking about a deal.
- When a window opens, a club that bids for a player of ours has the room and the money. No deal or
  other order of ours takes those away or changes the bid, so the offer for that player is the bid
  whenever we're allowed to sell them, or only rests stand in the way. Who buys our other players is
  only tested.
- However it comes about, a player changes club only before week 1 or before week 8, and once a
  season at most. No club's money falls except by a transfer.
- The rivals deal only with each other. Playing a week leaves our squad, money, first choice and
  plans as they were, and the summer's aging and releases take nobody of ours under 35.

Saves
- Checking a save's contents never crashes, whatever the file holds.

Apart from that, and from naming a team, the proofs are about steps that finish. That the rest of the
game never crashes is only tested.

## What's checked as it runs

- A lineup has eleven different players.
- A plan has three substitutions at most, with nobody in two. Each change in a record brings on a
  player who is new to the match, for a starter who is still in it.
- A score is counted from the recorded moves, and every shot ends a chain with at least one pass
  between two different players of that side.
- A save is refused unless it keeps the rules above about squads, plans, rests and fixtures, and is
  between weeks. It also has to pass the checks on its players, records, counts and final tables that
  NOTES.md lists. That doesn't show that it's honest: a file that's edited to give a club more money
  is played.
- A career has to pass the same checks before it's saved, so a bug can't replace a good save with one
  that they refuse.

## What's only tested

- The ball is accounted for from each move to the next, and the reports show every goal's chain.
- A side who know each other beats strangers with 5 more talent, and over a career a patient manager
  does better than one who keeps dealing. The widest gaps in talent aren't made up.
- A week's training counts in that week's match, stand-ins are chosen afresh for each week, and
  `play 7` is the same as seven single weeks.
- Fresh legs, and that a change takes no time and uses none of the match's luck.
- A plan outlasts summers and new teams. Without one, a career goes as it did before there were
  substitutions, and a save from then opens.
- A rest outlasts `swap`, `auto` and `formation`, uses none of the game's luck, and doesn't stop a
  player from succeeding one who is sold. Without one, a career goes as it did before there were
  rests, and a save from then opens.
- Ageing, retirement, income and the length of an absence.
- Every save that the game writes passes those checks, and any that passes can be played on and
  saved again.
- A saved game resumes exactly, and survives a crash or a second run on the same file. A damaged or
  impossible one is refused and left alone.
