// A rival's bid for one of our players. In order, this file says when a bid stands, how one is made
// as a window opens, and how our other sales are kept from spoiling it. The spec functions state
// those rules for the claims, apart from the code that applies them.
part of career

// A bid stands while nothing bars the sale but our own numbers. A squad that's too small or has too
// many resting only puts the sale off, until a signing or an `unrest`.
spec fn meets_bid_rules(world: World, bid: Deal) -> Bool {
  every obstacle: Obstacle {
    obstacle is :squad_too_small | :needed_to_play or not world.is_barred_by(bid, obstacle)
  }
}

// Decides both whether a bid may be made and whether one that was made is still on offer.
fn bid_stands(world: World, bid: Deal) -> Bool {
  claim result == meets_bid_rules(world, bid)

  // These two are skipped, and not excused in what `World.obstacle` returns. That's only the first
  // obstacle, so a small squad would hide a last keeper, or a bidder without the room or the money.
  Obstacle.all.all(
    obstacle => obstacle is :squad_too_small | :needed_to_play or not world.runs_into(bid, obstacle)
  )
}

// The bid that the manager is shown.
pub fn Career.shown_bid(self) -> Deal? {
  claim result == if @bid is some(made) and meets_bid_rules(@world, made) { @bid } else { none }

  bid = try @bid
  if bid_stands(@world, bid) { bid } else { none }
}

// Whether this rival could bid the asking price for this player, who mustn't be about to retire.
spec fn is_within_reach(world: World, buyer: ClubId, id: PlayerId) -> Bool {
  world.players[Int(id)].age < 35 and meets_bid_rules(world, world.purchase(id, our_club, buyer))
}

// Whether any of them could bid for one of our starters.
spec fn some_rival_could_bid(world: World) -> Bool {
  any buyer in 1..club_count {
    any id in world.clubs[our_club].lineup.players { is_within_reach(world, buyer, id) }
  }
}

// Whether a bid stands, or else no rival could make one.
pub spec fn Career.has_bid_if_possible(self) -> Bool {
  (@bid is some(bid) and meets_bid_rules(@world, bid)) or not some_rival_could_bid(@world)
}

// One rival offers over the odds for one of our starters, if any can afford to.
fn choose_bid(edit world: World) -> Deal? {
  claim (result is not none) == some_rival_could_bid(world)
  claim if result is some(deal) { meets_bid_rules(world, deal) }

  var rng = world.dice(), bids = List<Deal>()
  starters = world.clubs[our_club].lineup.players
  for buyer in 1..club_count {
    invariant every deal in bids { meets_bid_rules(world, deal) }
    invariant bids.is_empty() or some_rival_could_bid(world)
    invariant not bids.is_empty() or every done in 1..buyer {
      every id in starters { not is_within_reach(world, done, id) }
    }

    for slot, id in starters {
      invariant every deal in bids { meets_bid_rules(world, deal) }
      invariant bids.is_empty() or some_rival_could_bid(world)
      invariant not bids.is_empty() or every done in 1..buyer {
        every each in starters { not is_within_reach(world, done, each) }
      }

      invariant not bids.is_empty()
        or every done in starters[..slot] { not is_within_reach(world, buyer, done) }

      deal = world.purchase(id, our_club, buyer)
      if bid_stands(world, deal) and not world.player(id).is_in_last_season() { bids.push(deal) }
    }
  }

  rng.choice(bids)
}

// The bid for a player of ours who may yet move, whether or not it stands just now.
pub spec fn Career.untaken_bid(self) -> Deal? {
  bid = try @bid
  is_untaken = bid.seller == our_club
    and squads.has(@world.players, our_club, bid.player)
    and not @world.players[Int(bid.player)].has_moved
  if is_untaken { bid } else { none }
}

// Whether the bidder has the room and the money for its bid, or else no bid is untaken.
pub spec fn Career.bidder_has_means(self) -> Bool {
  bid = @untaken_bid() else return true
  squads.head_count(@world.players, bid.buyer) < 18 and @world.clubs[bid.buyer].funds >= bid.fee
}

// Whether the bidder would still have them after this deal, unless the deal is for that player.
pub spec fn Career.spares_bidder(self, deal: Deal) -> Bool {
  bid = @untaken_bid() else return true
  deal.buyer != bid.buyer
    or deal.player == bid.player
    or (squads.head_count(@world.players, bid.buyer) + 2 <= 18
      and @world.clubs[bid.buyer].funds >= deal.fee + bid.fee)
}

// The deal that `sell` offers for this player.
pub fn Career.best_offer(self, player: PlayerId) -> Deal {
  claim @spares_bidder(result)

  // A bid that can be honored gets us its price, unless we aren't allowed to sell that player.
  claim if @untaken_bid() is some(bid) and bid.player == player and @bidder_has_means() {
    match @world.obstacle(bid) {
      none | some(:needed_to_play) => result == bid
      some(obstacle) => obstacle is :window_shut | :squad_too_small | :last_keeper
    }
  }

  if @shown_bid() is some(bid) and bid.player == player { return bid }
  bare_value_offer(@world, player, @bid)
}

// The richest rival with room in its squad will always pay a player's bare value, unless that would
// spoil its own bid.
fn bare_value_offer(world: World, player: PlayerId, latest_bid: Deal?) -> Deal {
  fee = world.player(player).value()
  rivals.all()
      .map(buyer => Deal { player, seller: our_club, buyer, fee })
      .filter(
        offer => not (latest_bid is some(made) and would_leave_bidder_short(world, offer, made))
      )
      .max_by(offer => (world.has_room(offer.buyer), world.clubs[offer.buyer].funds))
    else panic("only one of our rivals has bid")
}

// Whether this purchase would leave a bidder without the room or the money for a player whom we
// still have.
fn would_leave_bidder_short(world: World, purchase: Deal, made: Deal) -> Bool {
  if purchase.buyer != made.buyer or purchase.player == made.player { return false }
  if world.player(made.player).club != our_club { return false }
  world.squad_size(made.buyer) + 1 >= largest_squad
    or world.clubs[made.buyer].funds - purchase.fee < made.fee
}

// Makes a deal of the manager's.
pub fn Career.transfer(edit self, deal: Deal) {
  proved require @spares_bidder(deal)

  @world.transfer(deal)
}
