# Eleven Who Know Each Other

Manage Nether Wallop, a village soccer club, for five seasons. Matches are chains of passes, and
each completed pass builds a lasting understanding between those two players. That counts for more
than talent, so a slow old midfielder may be holding the side together, and every transfer tears a
hole in it.

## Playing

    stet build
    tmp/main --save my-club

The game reads and prints whole lines. With `--save FILE` it's kept after every command, and carries
on from that file next time. `--seed N` picks the league, and the same seed and commands always give
the same game. Here is a first half-season:

    printf 'lineup\npartners\nsell dhillon\ncoach\nplay 7\n' | tmp/main --seed 1

| To | Type |
|-|-|
| Play | `play [WEEKS]`, and `next` when a season is over |
| See a side | `lineup`, `partners` or `squad`, each with an optional club, and `player NAME` |
| Pick the team | `swap NAME NAME`, `formation 4-3-3`, `auto` |
| Pair people for training | `train NAME NAME`, `untrain [NAME]`, `coach` |
| Trade | `market [ROLE]`, and `buy NAME` or `sell NAME`, which show the deal until you add `yes` |
| Follow the league | `table [SEASON]`, `fixtures`, `results [WEEK]`, `report [WEEK] [CLUB]`, `moves [WEEK] [CLUB]` |
| Learn what the numbers mean | `help` |
| Stop | `quit` |

A new player makes the side worse before making it better. Sign one at a time, train them with their
neighbors, and start before the veteran whom they'll replace retires.

## What's proved

- A match adds to each pair exactly the passes that its record shows between them, so a pair that
  wasn't on the pitch together gains nothing. A training session counts only for a pair in the
  club's plan who are both at that club and not absent.
- Nothing else, such as a transfer or a summer, changes a pair's passes or sessions. They never fall,
  and more of them never means less understanding.
- Those who take the field for a club are its own players, and none of them is absent.
- Each match is played by the two teams that stood before that week's training, stand-ins included,
  with everyone in the same place. A player who was in no team gains no passes that week. That
  `lineup` prints those teams is only tested.
- Each season's fixtures have every club at home to every other exactly once, and results are entered
  in that order, with none skipped or repeated.
- The table has each club once, with the wins, draws, losses and goals of the recorded moves, in
  order of points, goal difference and goals scored. Printing it is only tested.
- A transfer moves one player and exactly the fee, which the buyer has, and leaves the seller at
  least 14 players. One that's refused changes nothing, and nor does asking about a deal.

## What's checked as it runs

- A lineup has eleven different players.
- A score is counted from the recorded moves, and every shot ends a chain with at least one pass
  between two different players of that lineup.

## What's only tested

- The ball is accounted for from each move to the next, and the reports show every goal's chain.
- Poor players who know each other beat good strangers, and over a career a patient manager does
  better than one who keeps dealing.
- A week's training counts in that week's match, stand-ins are chosen afresh for each week, and
  `play 7` is the same as seven single weeks.
- Every club plays once a week, and can always field a team, through whole careers of arbitrary
  orders.
- A saved game resumes exactly, and survives a crash or a second run on the same file. A damaged one
  is refused and left alone.
