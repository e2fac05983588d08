fn play_out_season(edit career: Career) {
  while not career.world.season.is_over() { _ = career.play_week() }
}

test "a career is five seasons of fourteen weeks" {
  var career = Career(1), weeks = 0
  while not career.is_over() {
    if career.world.season.is_over() { _ = career.start_next_season() }
    _ = career.play_week()
    weeks += 1
  }

  expect weeks == 70 and career.past_tables.size == 4
  expect career.past_tables.all(table => table.all(row => row.played() == 14))
}

test "the manager inherits a mediocre veteran whom the side leans on" {
  world = Career(each(1..=5)).world
  lineup = world.clubs[our_club].lineup
  veteran = world.player(lineup.players[6])
  expect veteran.age == 33 and veteran.talent <= 3
  expect world.knowledge().hole(lineup, 6) > world.knowledge().rate(lineup).understanding / 5.0
}

test "in summer the oldest retire, and the youth team fills the squads" {
  var career = Career(2)
  play_out_season(edit career)
  before = career.world.players
  news = career.start_next_season()
  world = career.world
  for at, was in before {
    club = was.club else continue
    retired = news.has(SummerNews { player: PlayerId(at), club, change: :retired })
    expect retired == (was.age == 35) and retired == (world.players[at].club is none)
    expect retired or world.players[at].age == was.age + 1
    expect (world.players[at].talent - was.talent).abs() <= 1
  }

  expect news.any(item => item.change == :retired)
  for club in 0..8 {
    expect world.squad(club).size >= 16 and world.count_in_role(club, :keeper) >= 1
    expect world.clubs[club].lineup.players.all(id => world.player(id).club == club)
  }
}

test "the same seed gives the same league" {
  expect Career(3) == Career(3) and Career(3).world.players != Career(4).world.players
}
