# Eleven Who Know Each Other

Manage Nether Wallop, a village soccer club, for five seasons. Matches are chains of passes, and
each completed pass builds a lasting understanding between those two players. That counts for more
than talent, so a slow old midfielder may be holding the side together, and every transfer tears a
hole in it.

## Playing

    stet build
    tmp/main --save my-club

The game reads and prints whole lines. With `--save FILE` it's kept after every command, and carries
on from that file next time. `--seed N` picks the league, and the same seed and commands always give
the same game. Here is a first half-season:

    printf 'lineup\npartners\nsell dhillon\ncoach\nplay 7\n' | tmp/main --seed 1

| To | Type |
|-|-|
| Play | `play [WEEKS]`, and `next` when a season is over |
| See a side | `lineup`, `partners` or `squad`, each with an optional club, and `player NAME` |
| Pick the team | `swap NAME NAME`, `formation 4-3-3`, `auto` |
| Leave a player out of one match | `rest NAME`, `rest` to see who is resting, `unrest [NAME]` |
| Bring reserves on | `sub NAME NAME MINUTE [ahead\|behind\|settled]`, `sub` to see the plan, `unsub [NAME]` |
| Pair people for training | `train NAME NAME`, `untrain [NAME]`, `coach` |
| Trade | `market [ROLE]`, and `buy NAME` or `sell NAME`, which show the deal until you add `yes` |
| Follow the league | `table [SEASON]`, `fixtures`, `results [WEEK]`, `report [WEEK] [CLUB]`, `moves [WEEK] [CLUB]` |
| Learn what the numbers mean | `help` |
| Stop | `quit` |

A new player makes the side worse before making it better. Sign one at a time, train them with their
neighbors, and start before the veteran whom they'll replace retires. `sub` brings an heir on for part
of each match, and makes them the understudy who takes over when the veteran is absent or gone.
`rest` gives the heir a whole match, and the veteran is back for the next. A rest or a sale is refused
if it would leave fewer than eleven to play.

It's safe to try a formation. Going back to a shape starts from the places that the team had when you
last left it, even seasons ago. That takes the same eleven: if the first choice has other players in
it, `formation` starts from where they stand now.

## What's proved

The proofs cover the game's rules, and not its commands or screens. That a command gives the right
order, and that a screen or a message shows what's so, is only tested.

Understanding
- Each week, pairs gain exactly one pass for each completed pass in that week's matches. It goes to
  two teammates who were on the pitch during that move. That it's the right two is only tested.
- Each week, a pair gains one session if it's in its club's training plan and both are at that club
  and fit, resting or not. No other pair gains one. Each rival trains three pairs of its own fit
  players. That they're its three weakest is only tested.
- Nothing else, such as a transfer or a summer, changes a pair's passes or sessions. They never fall.
  Understanding follows from them by the formula in NOTES.md, so more of them never means less.

Teams
- Every club always has 14 to 18 players, with a keeper among them and at least eleven who are fit and
  not resting. Its lineup and its plans name only its own players.
- A club can always name a team for its next match. Those who start are its own, and none is absent
  or resting. Everyone else in the first choice starts in their own place.
- An understudy stands in for an absent or resting player, if the understudy is fit, isn't resting
  and is outside the first choice.
- Any other stand-in is a keeper for goal and an outfield player for any other place, unless no such
  player is left on the bench. Places are filled one at a time, so several stand-ins may not make the
  best team together. That each is the best for the place being filled is only tested.
- When the game replaces a player who has left, it picks by those two rules too, except that a resting
  player may be picked. That a sale or a retirement leads to that pick is only tested.
- `auto`, `formation` and the rivals' summer picks put a keeper in goal if there's one to choose from,
  and put none elsewhere while an outfield player is left out. Which players `auto` and the rivals
  choose from, and where a rival puts a signing, are only tested.
- `formation` keeps the same eleven. Trying other formations and coming back, with no other order
  between, never leaves a worse team by `auto`'s measure. That the measure is the one in NOTES.md is
  only tested.
- Each match is started by the two teams as they stood before that week's training, stand-ins
  included, with everyone in the same place. Anyone else gains passes that week only by coming on.

Rests
- A resting player neither starts nor comes on in any match of that week. Playing the week ends every
  rest, so a first choice is back in their place for the next match, unless they're absent by then.
- A transfer ends the rest of the player who is sold, and nobody else's.
- Only fit players of ours rest, and nobody once the season is over.

Substitutions
- The only substitutions in a match are the entries of our plan that aren't idle that week. Rivals
  make none.
- Each is made before the first kickoff or goal kick, in its minute or later, at which its condition
  holds, and isn't made if no such moment comes. The order of changes that are due together is only
  tested.
- A side has eleven different players on the pitch for each move, and nobody who has gone off comes
  back. That the play goes by those players' talent and understanding is only tested.

The league
- Each season's fixtures have every club at home to every other exactly once. They're played in
  order, with none skipped or repeated. Every club plays exactly once in each week, and a result
  stands until the summer.
- The table has each club once, with the wins, draws, losses and goals of the recorded moves, in
  order of points, goal difference and goals scored. The summer keeps that table as the season's
  final one, and it's never rewritten.

Transfers
- A transfer goes through unless one of these is so, and then it's refused for a reason that's true:
  - the window is shut
  - the player isn't the seller's, has already moved this season, or is the seller's last keeper
  - the seller would have fewer than 14 players, or fewer than eleven who are fit and not resting
  - the buyer would have more than 18, or can't pay
- A transfer moves one player and exactly the fee. One that's refused changes nothing, and nor does
  asking about a deal. The prices are only tested.
- Whatever the size of our squad, a window opens with a bid if a rival has the room and the money to pay
  the asking price for a first choice of ours who is under 35, hasn't moved this season and isn't our
  last keeper. Falling to 14 players doesn't withdraw it. That the bid is for such a player, at that
  price, is only tested.
- A club that bids for a player of ours has the room and the money when the window opens. Until it
  shuts, nothing that we do takes those away or changes the bid. So we're offered that price whenever
  we may sell the player, or could after an `unrest`. Who buys our other players is only tested.
- A player changes club only before week 1 or before week 8, and once a season at most. No club's
  money falls except by a transfer.
- The rivals never make a deal for us. Playing a week leaves our squad, money, first choice and
  plans as they were, and the summer's aging and releases take nobody of ours under 35.

Crashes
- Checking a save's contents never crashes, whatever the file holds, and nor does naming the team for
  a match. That the rest of the game never crashes is only tested.

## What's checked as it runs

- A lineup has eleven different players.
- A plan has three substitutions at most, with nobody in two. Each change in a record brings on a
  player who is new to the match, for a starter who is still in it.
- A score is counted from the recorded moves, and every shot ends a chain with at least one pass
  between two different players of that side.
- A save is refused unless it keeps the rules above about squads, plans, rests and fixtures, and is
  between weeks. It also has to pass the checks on its players, records, counts and final tables that
  NOTES.md lists. That doesn't show that it's honest: a file that's edited to give a club more money
  is played.
- A career has to pass the same checks before it's saved, so a bug can't replace a good save with one
  that they refuse.

## What's only tested

- The ball is accounted for from each move to the next, and the reports show every goal's chain.
- A side who know each other beats strangers with 5 more talent, and over a career a patient manager
  does better than one who keeps dealing. The widest gaps in talent aren't made up.
- A week's training counts in that week's match, stand-ins are chosen afresh for each week, and
  `play 7` is the same as seven single weeks.
- Fresh legs, and that a change takes no time and uses none of the match's luck.
- A plan outlasts summers and new teams. Without one, a career goes as it did before there were
  substitutions, with the exceptions in NOTES.md, and a save from then opens.
- A rest outlasts `swap`, `auto` and `formation`, uses none of the game's luck, and doesn't stop a
  player from succeeding one who is sold. Without one, a career goes as it did before there were
  rests, with the same exceptions, and a save from then opens.
- Going back to a shape starts from the same eleven's last places in it, after matches, summers and a
  save. A save from before shapes were remembered opens.
- What `buy` and `sell` say about who plays this week agrees with `lineup` after the deal.
- Ageing, retirement, income and the length of an absence.
- Every save that the game writes passes those checks, and any that passes can be played on and
  saved again.
- A saved game resumes exactly, and survives a crash or a second run on the same file. A damaged or
  impossible one is refused and left alone.
