# Eleven Who Know Each Other

This is a terminal game in which you manage Nether Wallop, a village soccer club, for five seasons.
You pick the team, pair players for training, and trade within a small budget. Matches are chains of
passes, and each completed pass builds a lasting understanding between those two players. That
counts for more than talent, so a slow old midfielder may be holding the side together. Your job is
to finish as high as you can in a league of eight, and to renew the team without tearing it apart.

## Starting

Build the game, and then start it with a file to keep it in:

    stet build
    tmp/main --save my-club

You type one command on each line. With `--save FILE`, the game is kept after every command, and it
carries on from that file next time. Without it, the game touches no file. `--seed N` picks the
league, and the same seed and commands always give the same game.

## An example

This looks at a veteran midfielder, asks what selling her would do, and has her train with a young
player who could follow her:

    printf 'player yates\nsell yates\ntrain yates dale\n' | tmp/main --seed 1

The game prints its opening news, and then these three answers:

    Rosa Yates, midfielder, Nether Wallop. Age 35, talent 3.
    Retires at the end of this season.
    Plays next to Dhillon 85, Hicks 85, Whittle 74, Turner 71, Sparks 69, Alcock
    69 and Barlow 65.

               Passes  Sessions      Understanding
      Hicks       611         0  85  #########. telepathic
      Dhillon     575         0  85  #########. telepathic
      Whittle     293         0  74  #######... old friends
      Turner      256         0  71  #######... old friends
      Sparks      232         0  69  #######... old friends
      Alcock      232         0  69  #######... old friends
      Barlow      190         0  65  #######... old friends
      Hunt         28         0  21  ##........ on nodding terms
      West         22         0  18  ##........ on nodding terms
      Dale         20         0  16  ##........ on nodding terms
      Ives          4         0   3  .......... strangers

    We can sell Rosa Yates (MF, age 35, talent 3) to Grange Park for £20. That
    tears up partnerships with Dhillon 85, Hicks 85, Whittle 74, Turner 71, Sparks
    69, Alcock 69 and Barlow 65. With Dale stepping in, our strength goes from
    108.2 to 94.0.
    Type `sell yates yes` to go ahead.

    Training: 1 of 3 weekly sessions in use
                    Passes  Sessions      Understanding
      Yates & Dale      20         0  16  ##........ on nodding terms

Each row of those tables is a partnership, which is two players and all that they've done together.
Yates and Hicks have completed 611 passes, which gives them an understanding of 85 out of a possible
99. Yates has a talent of only 3 out of 10, and Dale has 7. But Dale hardly knows anyone, so the team
would be much weaker with Dale in her place.

## The words that the game uses

- The **first choice** is the eleven whom you've picked, each in a place in the formation. Your other
  players are the **reserves**.
- **Neighbors** are two players whose places are near enough for them to pass to each other.
- A pair's strength comes from their talent and their understanding, and a team's **strength** is the
  average over its neighbors. In a match, each of the home side's pairs is 4 stronger. That
  advantage isn't in the strength that's shown.
- A player's **hole** is the strength that the team would lose if a stranger with the same talent
  took their place.
- A player is **absent** when an injury or some other excuse keeps them away, and is otherwise
  **fit**. A **resting** player is a fit one whom you've left out of the next match.
- A **stand-in** is a reserve who starts a match because a first choice is absent or resting. The
  first choice keeps the place.
- A **successor** takes a place in the first choice for good, when its holder is sold or retires.
- A **substitute** comes on during a match, as you've planned beforehand.
- An **understudy** is a reserve whom you've planned as the substitute for a certain player. The game
  turns to them first when that player needs a stand-in or a successor.
- A **window** is a time when players can be bought and sold. There's one before week 1, and one
  before week 8.
- A **bid** is a rival's offer, made as a window opens, to pay more than the usual price for one of
  your first choice.

## How to play

A season has 14 weeks, with one match in each. Before a match you can look around and give any orders
that you like, and then you type `play`. If you ask for several weeks, it stops early at a window or
at the end of the season. You can name a player by the start of their surname.

| To | Type |
|-|-|
| Play | `play [WEEKS]`, and `next` when a season is over |
| See a side | `lineup`, `partners` or `squad`, each with an optional club, and `player NAME` |
| Pick the first choice | `swap NAME NAME`, `formation 4-3-3`, or `auto` to let your assistant pick |
| Leave a player out of one match | `rest NAME`, `rest` to see who is resting, `unrest [NAME]` |
| Plan substitutions | `sub NAME NAME MINUTE [ahead\|behind\|settled]`, `sub` to see the plan, `unsub [NAME]` |
| Pair people for training | `train NAME NAME`, `untrain [NAME]`, or `coach` to pick the three weakest pairs |
| Trade | `market [ROLE]`, and `buy NAME` or `sell NAME`, which show the deal until you add `yes` |
| Follow the league | `table [SEASON]`, `fixtures`, `results [WEEK]`, `report [WEEK] [CLUB]`, `moves [WEEK] [CLUB]` |
| Learn what the numbers mean | `help` |
| Stop | `quit` |

A new player makes the side worse before making it better. So sign one at a time, train them with
their neighbors, and start before the veteran whom they'll replace retires. Up to three pairs train
before each match. `sub` gives the newcomer part of each match, and makes them the veteran's
understudy. `rest` gives them a whole match, and the veteran is back for the next.

It's safe to try a formation. When you go back to a shape, the game starts from the places that the
team had when you last left it, even seasons ago. If the first choice is no longer the same eleven,
it starts from where they stand now.

## What's proved

The compiler proves these rules for every league and every order that you could give. The proofs
cover the rules of the game, and not its commands or screens. "We" and "our" mean Nether Wallop.

Understanding
- Each week, pairs gain exactly one pass for each completed pass in that week's matches. It goes to
  two teammates who were on the pitch during that move.
- Each week, a pair gains one session if it's in its club's training plan and both players are at
  that club and fit, even if they're resting. No other pair gains one. Each rival trains three pairs
  of its own fit players.
- Nothing else, such as a transfer or a summer, changes a pair's passes or sessions, and they never
  fall. Understanding follows from them by the formula in NOTES.md, so more of them never means less.

Teams
- Every club always has 14 to 18 players, with a keeper among them and at least eleven who are fit and
  not resting. Its first choice and its plans name only its own players.
- A club can always name a team for its next match. Those who start are its own, and none is absent
  or resting. Everyone else in the first choice starts in their own place.
- An understudy stands in for an absent or resting player, if the understudy is fit, isn't resting
  and is outside the first choice.
- Any other stand-in is a keeper for goal and an outfield player for any other place, unless no such
  player is left on the bench.
- When the game picks a successor, it follows those two rules too, except that it may pick a resting
  player.
- `auto`, `formation` and the rivals' summer picks put a keeper in goal if there's one among the
  players whom they choose from, and put none elsewhere while an outfield player is left out.
- `formation` keeps the same eleven. Trying other formations and coming back, with no other order
  between, never leaves a worse team by the measure that `auto` uses.
- Each match is started by the two teams as they stood before that week's training, stand-ins
  included, with everyone in the same place. Anyone else gains passes that week only by coming on.

Rests
- A resting player neither starts nor comes on in any match of that week. Playing the week ends every
  rest, so a first choice is back in their place for the next match, unless they're absent by then.
- A transfer ends the rest of the player who is sold, and nobody else's.
- Only fit players of ours rest, and nobody rests once the season is over.

Substitutions
- The only substitutions in a match are those in our plan for which the one to go off starts, and the
  one to come on is fit, isn't resting and doesn't start. Rivals make none.
- Each is made before the first kickoff or goal kick, in its minute or later, at which its condition
  holds. It isn't made if no such moment comes.
- A side has eleven different players on the pitch for each move, and nobody who has gone off comes
  back.

The league
- Each season's fixtures have every club at home to every other exactly once. They're played in
  order, with none skipped or repeated. Every club plays exactly once in each week, and a result
  stands until the summer.
- The table has each club once, with the wins, draws, losses and goals of the recorded moves, in
  order of points, goal difference and goals scored. The summer keeps that table as the season's
  final one, and it's never rewritten.

Transfers
- A transfer goes through unless one of these is so, and then it's refused for a reason that's true:
  - The window is shut.
  - The player isn't the seller's, has already moved this season, or is the seller's last keeper.
  - The seller would have fewer than 14 players, or fewer than eleven who are fit and not resting.
  - The buyer would have more than 18 players, or can't pay.
- A transfer moves one player and exactly the fee. One that's refused changes nothing, and nor does
  asking about a deal.
- Whatever the size of our squad, a window opens with a bid if a rival has the room and the money to
  pay the asking price for a first choice of ours who is under 35, hasn't moved this season and isn't
  our last keeper. Falling to 14 players doesn't withdraw the bid.
- A club that bids has the room and the money when the window opens. Until it shuts, nothing that we
  do takes those away or changes the bid. So we're offered that price whenever we may sell the
  player, or could after an `unrest`.
- A player changes club only in a window, and once a season at most. No club's money falls except by
  a transfer.
- The rivals never make a deal for us. Playing a week leaves our squad, money, first choice, training
  and substitutions as they were, and the summer's aging and releases take nobody of ours under 35.

Crashes
- Checking a save's contents never crashes, whatever the file holds, and nor does naming the team for
  a match.

## What's checked as the game runs

- A lineup has eleven different players.
- A plan has three substitutions at most, with nobody in two. Each substitution in a match's record
  brings on a player who is new to the match, for a starter who is still in it.
- A score is counted from the recorded moves, and every shot ends a chain with at least one pass
  between two different players of that side.
- A save is refused unless it keeps the rules above about squads, plans, rests and fixtures, and is
  between weeks. It also has to pass the checks on its players, records, counts and final tables that
  NOTES.md lists. That doesn't show that it's honest, so a file that's edited to give a club more
  money is played.
- A career has to pass the same checks before it's saved, so a bug can't replace a good save with one
  that they refuse.

## What's only tested

Tests check these on chosen and random games, but nothing proves them for all.

Commands and screens
- Each command gives the right order, and each screen and message shows what's so. In particular,
  what `buy` and `sell` say about who plays this week agrees with `lineup` after the deal.
- `play 7` gives the same matches as seven single weeks.
- No command crashes the game, whatever is typed. Only the two jobs under "Crashes" are proved not to.

Matches
- A pass is credited to the very two players who made it. The ball is accounted for from each move to
  the next, and the reports show every goal's chain.
- The play goes by the talent and understanding of those on the pitch, and the home side scores more.
- A side who know each other beat strangers with 5 more talent, though they don't make up the widest
  gaps. Over a career, a patient manager does better than one who keeps dealing.
- A week's training counts in that week's match, and the pairs that a rival trains are its weakest.
- A substitute's fresh legs add to their talent. A substitution takes no time and uses none of the
  match's luck, and those that are due together are made in the plan's order.

Teams
- Stand-ins are chosen afresh for each week, and each who isn't an understudy is the best for the
  place being filled. Places are filled one at a time, so several may not be the best together.
- A sale or a retirement leads to the picking of a successor.
- `auto` and the rivals choose from their whole squads, by the measure in NOTES.md, and a rival puts
  a signing straight into its team.
- Going back to a shape starts from the same eleven's last places in it, even after matches, summers
  and a save.
- A plan of substitutions outlasts summers and changes to the team.
- A rest outlasts `swap`, `auto` and `formation`, uses none of the game's luck, and doesn't stop a
  player from succeeding one who is sold.

Transfers and the years
- The prices are those in NOTES.md, and so is the choice of the club that buys a player of ours.
- The bid that's made is for one of the players described above, at the asking price.
- Aging, retirement, income and the length of an absence are as NOTES.md says.

Saves
- A saved game resumes exactly, and survives a crash or a second run on the same file. A damaged or
  impossible one is refused and left alone.
- Every save that the game writes passes its checks, and any that passes can be played on and saved
  again.
- Saves that earlier versions of the game wrote still open.

## Working on the game

`stet prove` proves the claims, and `stet test --scripts` runs the tests. NOTES.md has the rules that
must always hold, and the finer ones that this page leaves out. To read the code, start with
src/commands.stet for the commands, src/career.stet for the calendar and src/world.stet for the
league. The tests of the commands are in src/commands/, by topic.
