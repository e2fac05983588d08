// How the manager's five seasons begin and end.
import ./career { Career, season_count }
import ./club { club_name, our_club }
import ./layout { columns, ordinal, paragraph }
import ./team_screens

const introduction = """
  The committee has given you five seasons at Nether Wallop, and not much money. Every pass that
  two players complete, and every evening that they train together, builds an understanding that
  is theirs alone, and counts for more than talent. A new signing arrives knowing nobody.
  """

pub fn opening(career: Career) -> Text {
  [
    paragraph(introduction.replace("\n", " ")),
    team_screens.linchpin(career.world, career.world.team_sheet(our_club)),
    "Start with `lineup`, `partners`, `coach` and `play`. `help` lists the rest.\n",
  ].join("\n")
}

// `total` is the sum of the five finishing positions.
table judgment(titles: Size, total: Size) -> Str {
  3..=5 | _       => "They're naming the pavilion after you, and may even mend its roof."
  1..=2 | _       => "You'll never pay for a drink in this village again."
  _     | 0..=17  => "No cup, but a side that people walked over the fields to watch."
  _     | 18..=29 => "The committee thanks you, and presents you with a ham."
  _     | _       => "The committee would like the keys to the shed back."
}

const partnerships_remembered = 5

pub fn ending(career: Career) -> Text {
  world = career.world
  var rows: List<List<Text>> = [["Season", "We were", "Points", "Champions"]]
  var positions = List<Size>()
  for at, table in career.past_tables + [world.season.table()] {
    place = table.find_where(row => row.club == our_club) else panic("every club is in the table")
    positions.push(place + 1)
    rows.push(["{at + 1}", ordinal(place + 1), "{table[place].points()}", club_name(table[0].club)])
  }

  squad = world.squad(our_club)
  pairs = world.understanding.pairs().filter(pair => squad.has(pair.low) and squad.has(pair.high))
  closest = team_screens.closest_first(world, pairs)
  [
    "Your {season_count} seasons\n{columns("rrrl", rows)}",
    "The partnerships that you leave behind\n"
      + team_screens.partnerships(world, closest.first_items(partnerships_remembered)),
    paragraph(judgment(positions.count(position => position == 1), positions.sum())),
  ].join("\n")
}
