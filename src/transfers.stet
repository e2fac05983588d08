// Prices, and the one way that a player changes club.
part of world

pub const smallest_squad = 14
pub const largest_squad = 18

pub data Deal { player: PlayerId, seller: ClubId, buyer: ClubId, fee: Size } where seller != buyer

// A deal that runs into several is refused for the first.
pub type Obstacle =
  | window_shut
  | not_theirs
  | already_moved
  | squad_too_small
  | last_keeper
  | squad_full
  | too_dear
  | needed_to_play

// The rules of the market, stated apart from the code that applies them.
pub spec fn World.is_barred_by(self, deal: Deal, obstacle: Obstacle) -> Bool {
  player = @players.get(Int(deal.player)) else return obstacle == :not_theirs
  match obstacle {
    // A week has four matches, and the windows are before week 1 and before week 8.
    :window_shut => @season.matches.size != 0 and @season.matches.size != 7 * 4
    :not_theirs => player.club != deal.seller
    :already_moved => player.has_moved
    :squad_too_small => @players.count(each => each.club == deal.seller) - 1 < 14
    :last_keeper => player.role == :keeper and not any at, other in @players {
      at != Int(deal.player) and other.club == deal.seller and other.role == :keeper
    }
    :squad_full => @players.count(each => each.club == deal.buyer) + 1 > 18
    :too_dear => @clubs[deal.buyer].funds - deal.fee < 0
    :needed_to_play => {
      resting = @clubs[deal.seller].resting
      player.absence is none
        and not resting.has(deal.player)
        and squads.fit_count(@players, deal.seller) - resting.size - 1 < 11
    }
  }
}

pub fn World.obstacle(self, deal: Deal) -> Obstacle? {
  require Int(deal.player) < @players.size

  // A deal is refused only for a reason that's true, and allowed only if there's none.
  claim if result is some(obstacle) { @is_barred_by(deal, obstacle) }
  claim if result is none {
    every obstacle: Obstacle { not @is_barred_by(deal, obstacle) }
  }

  claim never panics

  Obstacle.all.first_where(obstacle => @runs_into(deal, obstacle))
}

// Tests for one obstacle. Those after `not_theirs` take it that the player is the seller's.
// It's inline because `market` tries every obstacle on every player in the league.
pub inline fn World.runs_into(self, deal: Deal, obstacle: Obstacle) -> Bool {
  player = @player(deal.player)
  match obstacle {
    :window_shut => not @season.is_window_open()
    :not_theirs => player.club != deal.seller
    :already_moved => player.has_moved
    :squad_too_small => @squad_size(deal.seller) <= smallest_squad
    :last_keeper =>
      player.role == :keeper and squads.count_in_role(@players, deal.seller, :keeper) == 1
    :squad_full => not @has_room(deal.buyer)
    :too_dear => @clubs[deal.buyer].funds < deal.fee
    :needed_to_play => not @can_spare(deal.player, deal.seller)
  }
}

pub fn World.squad_size(self, club: ClubId) -> Size { squads.size(@players, club) }

pub fn World.has_room(self, club: ClubId) -> Bool { @squad_size(club) < largest_squad }

pub fn World.pay(edit self, club: ClubId, income: Size) { @clubs[club].funds += income }

// The player's understudy, or else the seller's best reserve, takes their place, and the player
// joins the buyer's bench.
pub fn World.transfer(edit self, deal: Deal) {
  proved require if @season.is_window_open() { squads.are_all_fit(@players) }
  claim fails == ((old self).obstacle(deal) is not none)
  claim if fails { identical(self, old self) }
  claim if succeeds {
    @clubs[deal.buyer].funds == (old @clubs)[deal.buyer].funds - deal.fee
      and @clubs[deal.seller].funds == (old @clubs)[deal.seller].funds + deal.fee
      and @players[Int(deal.player)].club == deal.buyer
  }

  // Nobody else is moved or charged, and no club overspends or is stripped of its players.
  claim every club in 0..club_count {
    club == deal.buyer or club == deal.seller or @clubs[club] == (old @clubs)[club]
  }

  claim every at, was in old @players { at == Int(deal.player) or @players[at] == was }
  claim every id: PlayerId {
    @is_resting(id) == ((old self).is_resting(id) and not (succeeds and id == deal.player))
  }

  claim if succeeds { deal.fee <= (old @clubs)[deal.buyer].funds }
  claim if succeeds { @players.count(player => player.club == deal.seller) >= 14 }

  if @obstacle(deal) is some(obstacle) { fail obstacle }
  @players[Int(deal.player)].club = deal.buyer
  @players[Int(deal.player)].has_moved = true
  @clubs[deal.buyer].funds -= deal.fee
  @clubs[deal.seller].funds += deal.fee
  mend_plans(edit @clubs[deal.seller], deal.seller, @players, @understanding)
}

// How far the club's rating would fall with a stranger in this player's place.
pub fn World.hole_left_by(self, id: PlayerId, club: ClubId) -> F64 {
  lineup = @clubs[club].lineup
  slot = lineup.slot_of(id) else return 0.0
  @knowledge().hole(lineup, slot)
}

const pounds_per_hole_point = 15.0

// A club wants a quarter more than a player's value, and to be paid for the hole as well.
pub fn World.asking_price(self, id: PlayerId, club: ClubId) -> Size {
  price = 1.25 * F64(@player(id).value()) + pounds_per_hole_point * @hole_left_by(id, club)
  5 * ((price / 5.0).ceil().to_int() else panic("a price is a few thousand at most"))
}

pub fn World.purchase(self, id: PlayerId, seller: ClubId, buyer: ClubId) -> Deal {
  require seller != buyer

  Deal { player: id, seller, buyer, fee: @asking_price(id, seller) }
}
