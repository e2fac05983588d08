import ./squads
import ./understanding { Bond }

fn play_out_season(edit career: Career) {
  while not career.world.season.is_over() { _ = career.play_week() }
}

test "a career is five seasons of fourteen weeks" {
  var career = Career(1), weeks = 0
  while not career.is_over() {
    if career.world.season.is_over() { _ = career.start_next_season() }
    _ = career.play_week()
    weeks += 1
  }

  expect weeks == 70 and career.past_tables.size == 4
  expect career.past_tables.all(table => table.all(row => row.played() == 14))
}

test "the manager inherits a mediocre veteran whom the side leans on" {
  world = Career(each(1..=5)).world
  lineup = world.clubs[our_club].lineup
  veteran = world.player(lineup.players[6])
  expect veteran.age == 33 and veteran.talent <= 4
  expect world.knowledge().hole(lineup, 6) > world.knowledge().rate(lineup).understanding / 5.0
}

test "in summer the oldest retire, and the youth team fills the squads" {
  var career = Career(2)
  play_out_season(edit career)
  before = career.world.players
  news = career.start_next_season()
  world = career.world
  for at, was in before {
    club = was.club else continue
    retired = news.has(SummerNews { player: PlayerId(at), club, change: :retired })
    expect retired == (was.age == 35)
    if retired { expect world.players[at].club is none }
    if club == our_club and not retired { expect world.players[at].club == club }
    expect retired or world.players[at].age == was.age + 1
    expect (world.players[at].talent - was.talent).abs() <= 1
  }

  expect news.any(item => item.change == :retired)
  for club in 0..8 {
    traded = career.rival_deals.count(deal => deal.seller == club)
    expect world.squad(club).size + traded >= 16
      and squads.count_in_role(world.players, club, :keeper) >= 1
    expect world.clubs[club].lineup.players.all(id => world.player(id).club == club)
  }
}

test "the same seed gives the same league" {
  expect Career(3) == Career(3) and Career(3).world.players != Career(4).world.players
}

test "rivals trade among themselves, and money changes hands but isn't made, in the winter" {
  var deals = 0
  for seed in 1..=4 {
    var career = Career(seed)
    money = career.world.clubs.sum(club => club.funds)
    ours = career.world.squad(our_club)
    for _ in 0..7 { _ = career.play_week() }
    expect career.world.clubs.sum(club => club.funds) == money
      and career.world.squad(our_club) == ours
    for deal in career.rival_deals { expect career.world.player(deal.player).club == deal.buyer }
    deals += career.rival_deals.size
  }

  expect deals > 0
}

test "a bid beats the bare value, and lapses when the window shuts" {
  var career = Career(1)
  bid = career.shown_bid() else panic("a rival can afford one of our starters")
  expect career.best_offer(bid.player) == bid and bid.fee > career.world.player(bid.player).value()
  _ = career.play_week()
  expect career.shown_bid() is none
}

test "the season's income arrives in the summer" {
  var career = Career(1)
  expect career.world.clubs[our_club].funds == 600
  play_out_season(edit career)
  position = career.world.season.position(our_club)
  _ = career.start_next_season()
  expect career.world.clubs[our_club].funds == 600 + 300 + 20 * (8 - position)
}

test "a week's training counts in that week's matches" {
  var career = Career(1), trained_clubs = Set<ClubId>()
  for _ in 0..7 {
    career.set_training(career.world.weakest_pairs(our_club))
    before = copy career.world.understanding
    _ = career.play_week()
    season = career.world.season
    for played in season.matches_in(season.weeks_played() - 1) {
      for at, shot in played.record.moves {
        if not shot.is_shot() { continue }
        [.., passer, shooter] = played.record.chain_at(at) else panic("a shot follows a pass")
        was = before.bond(Pair(passer, shooter))
        sessions = career.world.understanding.bond(Pair(passer, shooter)).sessions
        expect shot.rapport == Bond { ..was, sessions }.level()
        if shot.rapport > was.level() {
          trained_clubs.add(
            if shot.side == :home { played.fixture.home } else { played.fixture.away }
          )
        }
      }
    }
  }

  expect trained_clubs.has(our_club) and trained_clubs.size > 1
}

test "each week a rival trains the three neighbors in its team who know each other least" {
  var career = Career(1)
  for _ in 0..6 {
    before = copy career.world
    _ = career.play_week()
    for club in 1..8 {
      was = before.understanding
      neighbors = before.team_sheet(club).pairs()
      trained = neighbors.filter(
        pair => career.world.understanding.bond(pair).sessions > was.bond(pair).sessions
      )
      expect trained.map(pair => was.bond(pair).level()).sorted()
        == neighbors.map(pair => was.bond(pair).level()).sorted()[..3]
    }
  }
}

// A new league, in which every club has 16 players. Grange Park are the richest, with £1200, and
// have made this bid. Abbots Leigh come next.
fn with_bid(player: PlayerId, fee: Size) -> Career {
  Career { world: World(1), bid: Deal { player, seller: our_club, buyer: 1, fee } }
}

// The buyer pays nothing.
fn move_a_reserve(edit career: Career, seller: ClubId, buyer: ClubId) {
  player = career.world.squad(seller).last_where(id => not career.world.player(id).has_moved)
    else panic("a club has players who haven't moved")
  career.world.transfer(Deal { player, seller, buyer, fee: 0 })
}

test "a bidder is passed over just when a purchase would leave it short of its bid" {
  value = World(1).player(13).value()
  expect with_bid(6, 1200 - value).best_offer(13)
    == Deal { player: 13, seller: our_club, buyer: 1, fee: value }
  expect with_bid(6, 1201 - value).best_offer(13)
    == Deal { player: 13, seller: our_club, buyer: 2, fee: value }
}

test "a bidder keeps its last place for its bid, until that player has gone" {
  var career = with_bid(6, 100)
  move_a_reserve(edit career, 7, 1)
  expect career.best_offer(13).buyer == 2

  // This is the same squad of 17, with the bid taken.
  career = with_bid(6, 100)
  career.transfer(career.best_offer(6))
  expect career.best_offer(13).buyer == 1
}

test "a bid for our last keeper is kept for when we've signed another" {
  var career = with_bid(0, 1200)
  career.transfer(career.best_offer(11))
  expect career.shown_bid() is none and career.best_offer(13).buyer != 1
  career.transfer(career.best_offer(13))
  career.transfer(Deal { player: career.world.squad(7)[0], seller: 7, buyer: our_club, fee: 0 })
  career.transfer(career.best_offer(0))
  expect career.world.player(0).club == 1 and career.world.clubs[1].funds == 0
}

test "a sale is refused if the other six can't afford it, though the bidder could" {
  // Each of them spends all that it has on a player from Grange Park, who take one back for
  // nothing.
  var career = with_bid(6, 3600)
  for buyer in 2..8 {
    fee = career.world.clubs[buyer].funds
    career.world.transfer(Deal { player: PlayerId(16 + buyer), seller: 1, buyer, fee })
    move_a_reserve(edit career, buyer, 1)
  }

  expect career.shown_bid() is not none
  expect career.transfer(career.best_offer(13)) fails :too_dear
}

test "a rest lasts one match, and changes nobody else's results and nobody's absences" {
  var plain = Career(each(1..=3))
  while not plain.world.season.is_over() {
    var rested = copy plain
    fit = plain.world.available(our_club)
    rested.set_resting(copy fit[..fit.size - 11])
    _ = plain.play_week()
    _ = rested.play_week()
    expect rested.world.clubs[our_club] == plain.world.clubs[our_club]
    expect rested.world.players.map(each => each.absence)
      == plain.world.players.map(each => each.absence)
    expect rested.world.season.matches.filter(played => not played.fixture.has(our_club))
      == plain.world.season.matches.filter(played => not played.fixture.has(our_club))
  }
}

test "having 14 players hides no other reason that a bid is off" {
  // Selling these two leaves us with one keeper.
  (player, fee, is_open) = each((6, 1200, true), (6, 1201, false), (0, 1200, false))
  var career = with_bid(PlayerId(player), fee)
  for id in [11, 12] {
    career.world.transfer(Deal { player: PlayerId(id), seller: our_club, buyer: 7, fee: 0 })
  }

  expect career.world.squad_size(our_club) == 14 and (career.shown_bid() is not none) == is_open
  for seller in [2, 3] { move_a_reserve(edit career, seller, 1) }
  expect career.shown_bid() is none
}
