// How the other seven clubs are run. They keep to the same rules as the manager.
import ./club { ClubId, club_count, our_club, village }
import ./formation { Slot }
import ./player { PlayerId }
import ./squads
import ./understanding { Pair }
import ./world { Deal, World, largest_squad }

pub fn all() -> List<ClubId> {
  claim every club in result { club != our_club }

  List.filled_by(club_count - 1, at => our_club + 1 + at)
}

pub fn train(edit world: World) {
  claim every pair: Pair {
    world.understanding.bond(pair).passes == (old world).understanding.bond(pair).passes
  }

  claim every pair: Pair {
    world.understanding.bond(pair).sessions
      == (old world).understanding.bond(pair).sessions
        + Int(any club in 1..club_count { (old world).weakest_pairs(club).has(pair) })
  }

  claim identical(world.players, old world.players) and identical(world.season, old world.season)
  claim world.clubs[our_club] == old world.clubs[our_club]

  plans = all().map(club => world.weakest_pairs(club))
  for at, club in all() {
    invariant every pair: Pair {
      world.understanding.bond(pair).sessions
        == (old world).understanding.bond(pair).sessions
          + Int(any done in 0..at { plans[done].has(pair) })
    }

    world.set_training(club, plans[at])
    prove every done in 0..at {
      every pair in plans[done] { not plans[at].has(pair) }
    }

    _ = world.train(club)
  }
}

pub fn pick_teams(edit world: World) {
  for club in all() {
    world.set_lineup(club, world.knowledge().improve(world.clubs[club].lineup, world.squad(club)))
  }
}

const oldest_signing = 30
const smallest_upgrade = 2

// The place of the least talented starter in this player's role, and how much more the player has.
fn upgrade(world: World, club: ClubId, id: PlayerId) -> (Slot, Int) {
  lineup = world.clubs[club].lineup
  knowledge = world.knowledge()
  slot = lineup.formation.line(world.player(id).role)
      .min_by(slot => knowledge.talent_at(lineup, slot))
    else panic("every line has players")
  (slot, world.player(id).talent - knowledge.talent_at(lineup, slot))
}

// A deal for each player at the other rivals, whether or not it could go through.
fn purchases_from_rivals(world: World, buyer: ClubId) -> List<Deal> {
  claim every deal in result { deal.buyer == buyer and deal.seller != our_club }

  var deals = List<Deal>()
  for seller in all() {
    if seller == buyer { continue }
    for id in world.squad(seller) { deals.push(world.purchase(id, seller, buyer)) }
  }

  deals
}

// Rivals buy from each other on talent alone, and put the new signing straight into the team.
pub fn trade(edit world: World) -> List<Deal> {
  proved require squads.are_all_fit(world.players)
  claim squads.are_all_fit(world.players)
  claim world.clubs[our_club] == old world.clubs[our_club]
  claim squads.has_same_members(old world.players, world.players, our_club)

  var rng = world.dice(), done = List<Deal>(), buyers = all()
  rng.shuffle(edit buyers)
  for buyer in buyers {
    invariant squads.has_same_members(old world.players, world.players, our_club)

    if rng.below(100) >= village(buyer).appetite { continue }
    deal = purchases_from_rivals(world, buyer)
        .filter(
          deal => world.obstacle(deal) is none and world.player(deal.player).age <= oldest_signing
        )
        .max_by(deal => upgrade(world, buyer, deal.player).1)
      else continue
    (slot, gain) = upgrade(world, buyer, deal.player)
    if gain < smallest_upgrade { continue }
    world.transfer(deal) catch _ { panic("the deal was checked") }
    world.set_lineup(deal.buyer, world.clubs[deal.buyer].lineup.placing(deal.player, slot))
    done.push(deal)
  }

  done
}

// Whether this rival could bid the asking price for this player, who mustn't be about to retire.
spec fn could_bid_for(world: World, buyer: ClubId, id: PlayerId) -> Bool {
  world.players[Int(id)].age < 35 and world.admits_bid(world.purchase(id, our_club, buyer))
}

// Whether any of them could bid for one of our starters.
pub spec fn could_bid(world: World) -> Bool {
  any buyer in 1..club_count {
    any id in world.clubs[our_club].lineup.players { could_bid_for(world, buyer, id) }
  }
}

// One of them offers over the odds for one of our starters, if any can afford to.
pub fn bid(edit world: World) -> Deal? {
  claim (result is not none) == could_bid(world)
  claim if result is some(deal) { world.admits_bid(deal) }

  var rng = world.dice(), bids = List<Deal>()
  starters = world.clubs[our_club].lineup.players
  for buyer in 1..club_count {
    invariant every deal in bids { world.admits_bid(deal) }
    invariant bids.is_empty() or could_bid(world)
    invariant not bids.is_empty() or every done in 1..buyer {
      every id in starters { not could_bid_for(world, done, id) }
    }

    for slot, id in starters {
      invariant every deal in bids { world.admits_bid(deal) }
      invariant bids.is_empty() or could_bid(world)
      invariant not bids.is_empty() or every done in 1..buyer {
        every each in starters { not could_bid_for(world, done, each) }
      }

      invariant not bids.is_empty()
        or every done in starters[..slot] { not could_bid_for(world, buyer, done) }

      deal = world.purchase(id, our_club, buyer)
      if world.can_bid(deal) and not world.player(id).is_in_last_season() { bids.push(deal) }
    }
  }

  rng.choice(bids)
}

// The richest with room in its squad will always pay a player's bare value, unless that would spoil
// its own bid.
pub fn standing_offer(world: World, player: PlayerId, latest_bid: Deal?) -> Deal {
  fee = world.player(player).value()
  all()
      .map(buyer => Deal { player, seller: our_club, buyer, fee })
      .filter(offer => not (latest_bid is some(made) and spoils(world, offer, made)))
      .max_by(offer => (world.has_room(offer.buyer), world.clubs[offer.buyer].funds))
    else panic("only one of our rivals has bid")
}

// Whether this purchase would leave a bidder without the room or the money for a player whom we
// still have.
fn spoils(world: World, purchase: Deal, made: Deal) -> Bool {
  if purchase.buyer != made.buyer or purchase.player == made.player { return false }
  if world.player(made.player).club != our_club { return false }
  world.squad_size(made.buyer) + 1 >= largest_squad
    or world.clubs[made.buyer].funds - purchase.fee < made.fee
}
