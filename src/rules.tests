// Gives the game arbitrary orders, and checks the rules in NOTES.md after each one.
import random { Rng }
import ./career { Career }
import ./club { club_name }
import ./lineup { Lineup }
import ./player { PlayerId, Role }
import ./playing { any_surname_at, flowing, say }
import ./understanding { Pair }
import ./world { Deal, World }

// Most orders in an open window are deals, so that the limits on squads and money are reached.
fn any_order(world: World, edit rng: Rng) -> Text {
  ours = any_surname_at(world, 0, edit rng)
  other = any_surname_at(world, 0, edit rng)
  theirs = any_surname_at(world, 1 + rng.below(7), edit rng)
  club = ["", "grange", "mill", "piddle"][rng.below(4)]
  if world.season.is_window_open() and rng.chance(0.85) {
    deals = [
      "buy {theirs} yes",
      "buy {theirs} yes",
      "sell {ours} yes",
      "buy {theirs}",
      "sell {ours}",
    ]
    return deals[rng.below(deals.size)]
  }

  match rng.below(20) {
    0 | 1 => "swap {ours} {other}"
    2 | 3 => "train {ours} {other}"
    4 => "untrain {ours}"
    5 => "formation {["442", "433", "352", "532"][rng.below(4)]}"
    6 => ["auto", "coach", "next", "market", "help", "", "fixtures"][rng.below(7)]
    7 => "{["lineup", "partners", "squad", "moves"][rng.below(4)]} {club}"
    8 => "player {if rng.chance(0.5) { ours } else { theirs }}"
    9 => "next"
    else => "play"
  }
}

// Counts the passes in the matches since `before`, straight from their chains.
fn new_passes(before: World, after: World) -> Map<Pair, Int> {
  var passes = Map<Pair, Int>()
  for at in before.season.matches.size..after.season.matches.size {
    played = after.season.matches[at]
    for move in played.record.moves {
      (lineup, club) = match move.side {
        :home => (played.record.home, played.fixture.home)
        :away => (played.record.away, played.fixture.away)
      }

      players = move.chain.map(slot => lineup.players[slot])
      for id in players {
        expect before.players[Int(id)].club == club and before.players[Int(id)].absence is none
      }

      for step in 1..players.size { passes.increment(Pair(players[step - 1], players[step])) }
    }
  }

  passes
}

fn check_understanding(before: World, after: World) {
  passes = new_passes(before, after)
  for pair in before.understanding.pairs() + after.understanding.pairs() + passes.keys() {
    was = before.understanding.bond(pair)
    now = after.understanding.bond(pair)
    expect now.passes == was.passes + (passes.get(pair) else 0)
    if now.sessions == was.sessions { continue }
    expect now.sessions == was.sessions + 1 and not passes.is_empty()
    (one, other) = (before.players[Int(pair.low)], before.players[Int(pair.high)])
    expect one.club == other.club and one.club is not none
    expect one.absence is none and other.absence is none
    if one.club == 0 { expect before.clubs[0].training.has(pair) }
  }
}

// The rows of the club's `lineup` screen, such as "GK Wolfe", in their order.
fn places_shown(take career: Career, club: Int) -> List<Text> {
  say(edit career, "lineup {club_name(club)}").lines().filter_map(line => {
    [code, surname, ..] = line.words().list() else return none
    if Role.all.any(role => role.code == code) { "{code} {surname}" } else { none }
  })
}

// The surnames of the fit players whom the club's `squad` screen puts on the bench.
fn bench_in_squad(take career: Career, club: Int) -> Set<Text> {
  Set.of(say(edit career, "squad {club_name(club)}").lines().filter_map(line => {
    [_, _, surname, _, _, "bench", ..] = line.words().list() else return none
    if line.contains("  out ") { none } else { "{surname}" }
  }))
}

// The same for its `lineup` screen, which lists them as in "Ives (GK 5)".
fn bench_in_lineup(take career: Career, club: Int) -> Set<Text> {
  screen = say(edit career, "lineup {club_name(club)}")
  (_, some(bench)) = screen.cut_text("Bench: ") else panic("a lineup has a bench")
  words = bench.words().list()
  var surnames = Set<Text>()
  for at in 1..words.size {
    if Role.all.any(role => words[at] == "({role.code}") { surnames.add(words[at - 1]) }
  }

  surnames
}

// Any match since `before` was played by those whom `lineup` showed then, each in the place shown.
// The bench, on either screen that has one, was just the fit players who didn't play.
fn check_teams(before: Career, after: World) {
  for at in before.world.season.matches.size..after.season.matches.size {
    played = after.season.matches[at]
    sides = [(played.fixture.home, played.record.home), (played.fixture.away, played.record.away)]
    for (club, team) in sides {
      expect places_shown(before, club) == List.filled_by(11, slot => {
        "{team.formation.role(slot).code} {after.player(team.players[slot]).surname}"
      })

      left_out = before.world.available(club).filter(id => not team.players.has(id))
      bench = Set.of(left_out.map(id => after.player(id).surname))
      expect bench_in_lineup(before, club) == bench
      expect bench_in_squad(before, club) == bench
    }
  }
}

fn check_clubs(world: World) {
  for id, club in world.clubs {
    squad = world.players.filter(player => player.club == id)
    expect 14 <= squad.size <= 18 and squad.any(player => player.role == :keeper)
    expect squad.count(player => player.absence is none) >= 11
    expect club.lineup.players.all(player => world.players[Int(player)].club == id)
    for pair in club.training {
      expect world.players[Int(pair.low)].club == id and world.players[Int(pair.high)].club == id
    }
  }

  playing = world.players.filter(player => player.club is not none)
  expect Set.of(playing.map(player => player.surname)).size == playing.size
}

// Whatever `player` says has become of a partner, as in "Yeo (Mill End)", is so.
fn check_whereabouts(take career: Career) {
  players = copy career.world.players
  for subject in players.filter(player => player.club is not none) {
    for line in say(edit career, "player {subject.surname}").lines() {
      (surname, some(rest)) = line.trim().cut_text(" (") else continue
      (label, _) = rest.cut(')')
      expect players.any(
        player => player.surname == surname and match player.club {
          some(club) => label == club_name(club)
          none => label == if player.age == 35 { "retired" } else { "released" }
        }
      )
    }
  }
}

test "the rules hold through a whole career of arbitrary orders" {
  set_time_limit(120s)
  seed = each(1..=4)
  var career = Career(seed), rng = random.new(seed)
  while not career.is_over() {
    before = copy career
    order = any_order(career.world, edit rng)
    _ = say(edit career, order)
    check_teams(before, career.world)
    check_understanding(before.world, career.world)
    check_clubs(career.world)
    expect career.is_sound()
    if career.season_number() == before.season_number() {
      expect career.world.clubs.sum(club => club.funds)
        == before.world.clubs.sum(club => club.funds)
    } else {
      check_whereabouts(career)
    }
  }
}

// Trains one of our reserves with three of the team, which makes them a better stand-in each week.
fn train_a_reserve(edit career: Career, edit rng: Rng) {
  var team = copy career.world.clubs[0].lineup.players
  reserves = career.world.squad(0).filter(id => not team.has(id))
  reserve = reserves[rng.below(reserves.size)]
  rng.shuffle(edit team)
  career.set_training(team.first_items(3).map(id => Pair(reserve, id)))
}

test "the teams that are shown play, through careers with a reserve in training" {
  set_time_limit(120s)
  seed = each(1..=8)
  var career = Career(seed), rng = random.new(seed)
  while not career.is_over() {
    if career.world.season.is_over() { _ = say(edit career, "next") }
    if career.world.season.is_window_open() { train_a_reserve(edit career, edit rng) }
    before = copy career
    _ = say(edit career, "play")
    check_teams(before, career.world)
    check_understanding(before.world, career.world)
  }
}

// Nobody in the team has a place that someone of the right kind in the squad is left out of.
fn check_keepers(world: World, team: Lineup, squad: [PlayerId]) {
  bench = squad.filter(id => not team.players.has(id)).map(id => world.player(id).role)
  roles = team.players.map(id => world.player(id).role)
  if bench.has(:keeper) { expect roles[0] == :keeper }
  if bench.any(role => role != :keeper) { expect not roles[1..].has(:keeper) }
}

test "left to pick every team, the game misplaces nobody while the right player is on the bench" {
  set_time_limit(120s)
  seed = each(1..=8)
  var career = Career(seed), rng = random.new(seed)
  while not career.is_over() {
    for club in 0..8 {
      check_keepers(career.world, career.world.clubs[club].lineup, career.world.squad(club))
      check_keepers(career.world, career.world.team_sheet(club), career.world.available(club))
    }

    order = any_order(career.world, edit rng)
    if not order.starts_with("swap") { _ = say(edit career, order) }
  }
}

// Selling the player now would bring in the bid's price, unless we can't spare them.
fn check_bid(take career: Career, bid: Deal) {
  player = copy career.world.player(bid.player)
  ours = career.world.players.filter(each => each.club == 0)
  if ours.size == 14 { return }
  if player.role == :keeper and ours.count(each => each.role == :keeper) == 1 { return }
  funds = career.world.clubs[0].funds
  _ = say(edit career, "sell {player.surname} yes")
  expect career.world.player(bid.player).club == bid.buyer
  expect career.world.clubs[0].funds == funds + bid.fee
}

test "a bid can be taken at its price, whatever other deals we make in its window" {
  set_time_limit(120s)
  seed = each(1..=8)
  var career = Career(seed), rng = random.new(seed)
  while not career.is_over() {
    if career.shown_bid() is some(bid) {
      for _ in 0..10 {
        var dealing = copy career
        for _ in 0..6 {
          (verb, club) = if rng.chance(0.6) { ("sell", 0) } else { ("buy", 1 + rng.below(7)) }
          name = any_surname_at(dealing.world, club, edit rng)
          if name == dealing.world.player(bid.player).surname { continue }
          _ = say(edit dealing, "{verb} {name} yes")
          check_bid(dealing, bid)
        }
      }
    }

    _ = say(edit career, if career.world.season.is_over() { "next" } else { "play 7" })
  }
}

// The bids that NOTES.md allows now, in the words of the window's news.
fn possible_bids(world: World) -> List<Text> {
  keepers = world.players.count(each => each.club == 0 and each.role == :keeper)
  var bids = List<Text>()
  for id in world.clubs[0].lineup.players {
    player = world.player(id)
    if player.age == 35 or player.has_moved or (player.role == :keeper and keepers == 1) {
      continue
    }

    price = world.asking_price(id, 0)
    for club in 1..8 {
      if world.squad(club).size < 18 and world.clubs[club].funds >= price {
        bids.push("{club_name(club)} bid £{price} for our {player.full_name()} (")
      }
    }
  }

  bids
}

test "a window shows a bid just if a rival could make one, whatever the size of our squad" {
  set_time_limit(120s)
  seed = each(1..=8)
  var career = Career(seed), rng = random.new(seed), sizes = Set<Size>()
  while not career.is_over() {
    if career.world.season.is_window_open() {
      sizes.add(career.world.squad(0).size)
      news = flowing(edit career, "")
      bids = possible_bids(career.world)
      expect news.count(" bid £") == Int(not bids.is_empty())
      expect bids.is_empty() or bids.any(bid => news.contains(bid))

      is_selling = career.season_number() % 2 == 1
      for _ in 0..10 {
        (verb, club) = if is_selling { ("sell", 0) } else { ("buy", 1 + rng.below(7)) }
        _ = say(edit career, "{verb} {any_surname_at(career.world, club, edit rng)} yes")
      }
    }

    _ = say(edit career, if career.world.season.is_over() { "next" } else { "play 7" })
  }

  expect sizes.has(14) and sizes.has(18)
}
