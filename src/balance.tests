// Managers of different habits play whole careers, to check that the game rewards the right ones.
import ./career { Career }
import ./club { our_club }
import ./player { PlayerId }
import ./rivals
import ./world { Deal, World }

type Habit =
  | idle      // gives no orders
  | restless  // changes the team every week
  | dealer    // takes every bid, and buys and picks on talent alone
  | builder   // makes one young signing at a time, and trains the weakest pairs

fn purchases(world: World) -> List<Deal> {
  rivals.all()
    .flat_map(club => world.squad(club).map(id => world.purchase(id, club, our_club)))
    .filter(deal => world.obstacle(deal) is none)
}

// Plays the newcomer in place of the starter in that role who is worth least by this measure.
fn bring_in(edit career: Career, id: PlayerId, worth: fn(World, PlayerId) -> Int) {
  lineup = career.world.clubs[our_club].lineup
  slot = lineup.formation.line(career.world.player(id).role)
      .min_by(slot => worth(career.world, lineup.players[slot]))
    else panic("every line has players")
  if worth(career.world, id) > worth(career.world, lineup.players[slot])
      and not lineup.players.has(id) {
    career.set_lineup(lineup.placing(id, slot))
  }
}

fn talent(world: World, id: PlayerId) -> Int { world.player(id).talent }

// The talent that a player will have a few years from now, roughly.
fn promise(world: World, id: PlayerId) -> Int {
  player = world.player(id)
  player.talent + if player.age <= 21 { 1 } else if player.age >= 31 { -2 } else { 0 }
}

fn gain(world: World, id: PlayerId) -> Int {
  lineup = world.clubs[our_club].lineup
  line =
    lineup.formation.line(world.player(id).role).map(slot => promise(world, lineup.players[slot]))
  promise(world, id) - (line.min() else panic("every line has players"))
}

fn manage(edit career: Career, habit: Habit) {
  week = career.world.season.weeks_played()
  match habit {
    :idle => return
    :restless => {
      lineup = career.world.clubs[our_club].lineup
      career.set_lineup(lineup.placing(career.world.squad(our_club)[week], 1 + 3 * week % 10))
    }
    :dealer => {
      if career.shown_bid() is some(bid) { career.transfer(bid) }
      while purchases(career.world).max_by(deal => talent(career.world, deal.player))
          is some(deal) {
        career.transfer(deal)
        bring_in(edit career, deal.player, talent)
      }

      return
    }
    :builder => if week == 0 and career.season_number() <= 4 {
      best = purchases(career.world).max_by(deal => (gain(career.world, deal.player), -deal.fee))
      if best is some(deal) and gain(career.world, deal.player) >= 3 {
        career.transfer(deal)
        bring_in(edit career, deal.player, promise)
      }
    }
  }

  career.set_training(career.world.weakest_pairs(our_club))
}

// Our finishing position in each season.
fn positions(seed: Int, habit: Habit) -> List<Int> {
  var career = Career(seed), positions = List<Int>()
  loop {
    while not career.world.season.is_over() {
      manage(edit career, habit)
      _ = career.play_week()
    }

    positions.push(career.world.season.position(our_club))
    if career.is_over() { return positions }
    _ = career.start_next_season()
  }
}

fn careers(habit: Habit) -> List<List<Int>> { List.filled_by(8, seed => positions(seed, habit)) }

fn total_of_positions(careers: [List<Int>]) -> Int { careers.sum(career => career.sum()) }

test "patience can win the league, and churn does worse than doing nothing" {
  set_time_limit(120s)
  idle = total_of_positions(careers(:idle))
  building = careers(:builder)
  expect total_of_positions(building) < idle and building.any(career => career.has(1))
  expect total_of_positions(careers(:dealer)) > idle
  expect total_of_positions(careers(:restless)) > idle
}
