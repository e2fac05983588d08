// How the other seven clubs are run. They keep to the same rules as the manager. Their offers for
// our players are in bids.stet.
import ./club { ClubId, club_count, our_club, village }
import ./formation { Slot }
import ./player { PlayerId }
import ./squads
import ./understanding { Pair }
import ./world { Deal, World }

pub fn all() -> List<ClubId> {
  claim every club in result { club != our_club }

  List.filled_by(club_count - 1, at => our_club + 1 + at)
}

pub fn train(edit world: World) {
  claim every pair: Pair {
    world.understanding.bond(pair).passes == (old world).understanding.bond(pair).passes
  }

  claim every pair: Pair {
    world.understanding.bond(pair).sessions
      == (old world).understanding.bond(pair).sessions
        + Int(any club in 1..club_count { (old world).weakest_pairs(club).has(pair) })
  }

  claim identical(world.players, old world.players) and identical(world.season, old world.season)
  claim world.clubs[our_club] == old world.clubs[our_club]

  plans = all().map(club => world.weakest_pairs(club))
  for at, club in all() {
    invariant every pair: Pair {
      world.understanding.bond(pair).sessions
        == (old world).understanding.bond(pair).sessions
          + Int(any done in 0..at { plans[done].has(pair) })
    }

    world.set_training(club, plans[at])
    prove every done in 0..at {
      every pair in plans[done] { not plans[at].has(pair) }
    }

    _ = world.train(club)
  }
}

pub fn pick_teams(edit world: World) {
  for club in all() {
    world.set_lineup(club, world.knowledge().improve(world.clubs[club].lineup, world.squad(club)))
  }
}

const oldest_signing = 30
const smallest_upgrade = 2

// The place of the least talented starter in this player's role, and how much more the player has.
fn upgrade(world: World, club: ClubId, id: PlayerId) -> (Slot, Int) {
  lineup = world.clubs[club].lineup
  knowledge = world.knowledge()
  slot = lineup.formation.line(world.player(id).role)
      .min_by(slot => knowledge.talent_at(lineup, slot))
    else panic("every line has players")
  (slot, world.player(id).talent - knowledge.talent_at(lineup, slot))
}

// A deal for each player at the other rivals, whether or not it could go through.
fn purchases_from_rivals(world: World, buyer: ClubId) -> List<Deal> {
  claim every deal in result { deal.buyer == buyer and deal.seller != our_club }

  var deals = List<Deal>()
  for seller in all() {
    if seller == buyer { continue }
    for id in world.squad(seller) { deals.push(world.purchase(id, seller, buyer)) }
  }

  deals
}

// Rivals buy from each other on talent alone, and put the new signing straight into the team.
pub fn trade(edit world: World) -> List<Deal> {
  proved require squads.are_all_fit(world.players)
  claim squads.are_all_fit(world.players)
  claim world.clubs[our_club] == old world.clubs[our_club]
  claim squads.has_same_members(old world.players, world.players, our_club)

  var rng = world.dice(), done = List<Deal>(), buyers = all()
  rng.shuffle(edit buyers)
  for buyer in buyers {
    invariant squads.has_same_members(old world.players, world.players, our_club)

    if rng.below(100) >= village(buyer).appetite { continue }
    deal = purchases_from_rivals(world, buyer)
        .filter(
          deal => world.obstacle(deal) is none and world.player(deal.player).age <= oldest_signing
        )
        .max_by(deal => upgrade(world, buyer, deal.player).1)
      else continue
    (slot, gain) = upgrade(world, buyer, deal.player)
    if gain < smallest_upgrade { continue }
    world.transfer(deal) catch _ { panic("the deal was checked") }
    world.set_lineup(deal.buyer, world.clubs[deal.buyer].lineup.placing(deal.player, slot))
    done.push(deal)
  }

  done
}
