// How the league begins, with nobody knowing anybody.
part of world

const bench_roles: List<Role> = [:keeper, :defender, :midfielder, :midfielder, :forward]

// Our side is built around a central midfielder of no great gifts, who will be getting on by the
// time that the manager arrives.
const stalwart_slot = 6

pub fn World.new(seed: Int) -> World {
  claim squads.are_all_fit(result.players) and result.season.matches.is_empty()
  claim every pair: Pair {
    result.understanding.bond(pair).passes == 0 and result.understanding.bond(pair).sessions == 0
  }

  var rng = random.stream(seed, 0), players = List<Player>(), clubs = List<Club>()
  for club in 0..club_count {
    invariant clubs.size == club and squads.are_all_fit(players)
    invariant every other in 0..club_count {
      squads.head_count(players, other) == if other < club { 16 } else { 0 }
    }

    invariant every other in 0..club { squads.keeper_count(players, other) >= 1 }
    invariant every other, plans in clubs { names_own_players(plans, other, players) }

    spec earlier = players
    home = village(club)
    var starters = List<PlayerId>()
    for slot in 0..team_size {
      invariant squads.are_all_fit(players) and squads.spares_others(earlier, players, club)
      invariant squads.head_count(players, club) == slot
      invariant slot == 0 or squads.keeper_count(players, club) >= 1
      invariant every id in starters { squads.has(players, club, id) }

      (talent, age) = if club == our_club and slot == stalwart_slot {
        (4, 30)
      } else {
        (home.talent + rng.between(-2, 2), rng.between(21, 33))
      }

      starters.push(recruit(edit players, club, home.formation.role(slot), talent, age, edit rng))
    }

    for at, role in bench_roles {
      invariant squads.are_all_fit(players) and squads.spares_others(earlier, players, club)
      invariant squads.head_count(players, club) == team_size + at
      invariant squads.keeper_count(players, club) >= 1
      invariant every id in starters { squads.has(players, club, id) }

      talent = home.talent + rng.between(-2, 0)
      _ = recruit(edit players, club, role, talent, rng.between(17, 24), edit rng)
    }

    lineup = Lineup { formation: home.formation, players: starters }
    clubs.push(Club { funds: home.funds, lineup })
  }

  World { seed, players, clubs, understanding: Understanding.new(), season: Season(0) }
}

fn recruit(
  edit players: List<Player>,
  club: ClubId,
  role: Role,
  talent: Talent,
  age: Size,
  edit rng: Rng,
) -> PlayerId {
  claim Int(result) == old players.size and players.size == old players.size + 1
  claim players == old players + [players[Int(result)]]
  claim players[Int(result)].club == club
    and players[Int(result)].role == role
    and players[Int(result)].absence is none

  first_name = names.choose_first_name(edit rng)
  surname = names.choose_surname(players, edit rng)
  players.push(Player { first_name, surname, role, talent, age, club })
  PlayerId(players.size - 1)
}
