// The manager's buying and selling. Each deal is described first, and done only on a `yes`.
import ./career { Career }
import ./club { club_name, our_club }
import ./formation { Slot }
import ./layout { columns, listed, paragraph }
import ./league { winter_break_after }
import ./operands { chosen_player, our_player, refuse }
import ./player { PlayerId, Role }
import ./rivals
import ./team_screens { strength }
import ./world { Deal, Obstacle, World, largest_squad, smallest_squad }

const listings_shown = 15

const window_times = "Transfers are made before week 1 and before week {winter_break_after + 1}."

fn explain(world: World, deal: Deal, obstacle: Obstacle) -> Text {
  name = world.player(deal.player).surname
  seller = club_name(deal.seller)
  buyer = club_name(deal.buyer)
  match obstacle {
    :window_shut => window_times
    :not_theirs => "{name} doesn't play for {seller}."
    :already_moved => "{name} has already moved once this season."
    :squad_too_small => "{seller} can't go below {smallest_squad} players."
    :last_keeper => "{name} is the only keeper at {seller}."
    :squad_full => "{buyer} can't have more than {largest_squad} players."
    :too_dear => "{name} costs £{deal.fee}, and {buyer} have £{world.clubs[deal.buyer].funds}."
    :needed_to_play => "Without {name} we couldn't field eleven. Use `unrest` first."
  }
}

pub fn finances(world: World) -> Text {
  "We have £{world.clubs[our_club].funds} and {world.squad_size(our_club)} players."
}

// What has happened in the window that's open, if one is.
pub fn news(career: Career) -> Text {
  world = career.world
  if not world.season.is_window_open() { return "" }
  var text = "The transfer window is open. {finances(world)}\n"
  for deal in career.rival_deals {
    who = team_screens.introduce(world.player(deal.player))
    text.add(
      paragraph(
        "{club_name(deal.buyer)} sign {who} from {club_name(deal.seller)} for £{deal.fee}.",
        "  - ",
      )
    )
  }

  if career.shown_bid() is some(bid) {
    player = world.player(bid.player)
    offer = "{club_name(bid.buyer)} bid £{bid.fee} for our {team_screens.introduce(player)}."
    text.add(paragraph("{offer} See `sell {player.surname.lower_ascii()}`.", "  - "))
  }

  text + "\n"
}

// Who this player knows best at a club, and how well.
fn best_friend(world: World, id: PlayerId, squad: [PlayerId]) -> Text {
  known = squad.filter(other => other != id and world.understanding.level(id, other) > 0)
  friend = known.max_by(other => world.understanding.level(id, other)) else return "nobody"
  "{world.player(friend).surname} {world.understanding.level(id, friend)}"
}

pub fn listings(world: World, role_word: Str?) -> Text {
  role = role_word.map(word => {
    Role.all.first_where(each => each.code.lower_ascii() == word or each.title.starts_with(word))
      else fail refuse("The roles are GK, DF, MF and FW.")
  })

  if not world.season.is_window_open() { fail refuse("{window_times} {finances(world)}") }
  deals = rivals.all()
    .flat_map(club => world.squad(club).map(id => world.purchase(id, club, our_club)))
    .filter(deal => world.obstacle(deal) is none)
    .filter(deal => role is none or world.player(deal.player).role == role)
    .sorted_by(deal => (-world.player(deal.player).talent, deal.fee))
  if deals.is_empty() { return "{finances(world)} There's nobody we can sign.\n" }
  var rows: List<List<Text>> = [
    ["", "Player", "Club", "Age", "Talent", "Price", "Knows there", "Knows here"],
  ]
  for deal in deals.first_items(listings_shown) {
    player = world.player(deal.player)
    rows.push([
      player.role.code,
      player.surname,
      club_name(deal.seller),
      "{player.age}",
      "{player.talent}",
      "£{deal.fee}",
      best_friend(world, deal.player, world.squad(deal.seller)),
      best_friend(world, deal.player, world.squad(our_club)),
    ])
  }

  "{finances(world)} The most talented that we can afford:\n{columns("lllrrrll", rows)}"
}

// The world as the deal would leave it. A deal that can't go through is refused.
fn preview(career: Career, deal: Deal) -> World {
  world = career.world
  if world.obstacle(deal) is some(obstacle) { fail refuse(explain(world, deal, obstacle)) }
  var after = copy world
  after.transfer(deal) catch _ { panic("the deal was checked") }
  after
}

// A sentence for each stand-in whose job is new since the deal, and then one on this week's
// strength. There are none if the deal makes no new stand-in.
fn new_stand_ins(before: World, after: World) -> List<Text> {
  announced = before.stand_ins(our_club)
  sentences = after.stand_ins(our_club).filter(each => not announced.has(each)).map(each => {
    "{after.player(each.reserve).surname} stands in for {after.player(each.missing).surname}."
  })

  if sentences.is_empty() { return [] }
  was = strength(before, before.team_sheet(our_club))
  now = strength(after, after.team_sheet(our_club))
  sentences + ["This week's strength goes from {was} to {now}."]
}

fn starts_this_week(world: World, id: PlayerId) -> Bool {
  world.team_sheet(our_club).players.has(id)
}

// Shows the deal's terms and the sentences on what follows from it, as one paragraph. Then makes
// the deal, or says how to.
fn conclude(edit career: Career, deal: Deal, is_confirmed: Bool, consequences: [Text]) -> Text {
  proved require career.spares_bidder(deal)
  claim is_confirmed or identical(career, old career)

  player = career.world.player(deal.player)
  (verb, other) = if deal.buyer == our_club {
    ("buy", "from {club_name(deal.seller)}")
  } else {
    ("sell", "to {club_name(deal.buyer)}")
  }

  terms = "{team_screens.introduce(player)} {other} for £{deal.fee}."
  description = "{verb} {terms} {consequences.join(" ")}"
  if not is_confirmed {
    how = "Type `{verb} {player.surname.lower_ascii()} yes` to go ahead."
    return paragraph("We can {description}") + "{how}\n"
  }

  career.transfer(deal) catch _ { panic("the deal was checked") }
  paragraph("Done: we {description}") + "{finances(career.world)}\n"
}

pub fn buy(edit career: Career, name: Str, is_confirmed: Bool) -> Text {
  claim is_confirmed or identical(career, old career)

  (id, seller) = chosen_player(career.world, name, prefers_ours: false)
  if seller == our_club {
    fail refuse("{career.world.player(id).surname} is already ours.")
  }

  deal = career.world.purchase(id, seller, our_club)
  signed = preview(career, deal)
  player = career.world.player(id)
  var consequences = prospects(career.world, signed, id)
  if player.is_in_last_season() {
    consequences.push("{player.surname} retires after this season.")
  }

  consequences.append(new_stand_ins(career.world, signed))
  conclude(edit career, deal, is_confirmed, consequences)
}

// Who a signing knows here, and what would happen to the side if they came in for the one in their
// role who's missed least.
fn prospects(world: World, signed: World, id: PlayerId) -> List<Text> {
  lineup = world.clubs[our_club].lineup
  knowledge = world.knowledge()
  slot = lineup.formation.line(world.player(id).role)
      .max_by(slot => knowledge.rate(lineup.placing(id, slot)).total())
    else panic("every line has players")
  (was, now) = (strength(world, lineup), strength(world, lineup.placing(id, slot)))
  holder = world.player(lineup.players[slot])
  known = knows_here(world, id)
  [
    if starts_this_week(signed, id) { "{known}." } else { "{known}, and starts on the bench." },
    "In place of {holder.surname} (talent {holder.talent}), our strength of {was} would be {now}.",
  ]
}

fn knows_here(world: World, id: PlayerId) -> Text {
  "{world.player(id).surname} knows {best_friend(world, id, world.squad(our_club))} here"
}

pub fn sell(edit career: Career, name: Str, is_confirmed: Bool) -> Text {
  claim is_confirmed or identical(career, old career)

  deal = career.best_offer(our_player(career.world, name))
  sold = preview(career, deal)
  loss = match career.world.clubs[our_club].lineup.slot_of(deal.player) {
    some(slot) => loss_of_first_choice(career.world, sold, slot)
    none => loss_of_reserve(career.world, deal.player)
  }

  conclude(edit career, deal, is_confirmed, loss + new_stand_ins(career.world, sold))
}

// The partnerships that selling the player in this slot tears up, and who succeeds them.
fn loss_of_first_choice(world: World, sold: World, slot: Slot) -> List<Text> {
  lineup = world.clubs[our_club].lineup
  mended = sold.clubs[our_club].lineup
  successor = world.player(mended.players[slot])
  (was, now) = (strength(world, lineup), strength(world, mended))
  [
    "That tears up partnerships with {listed(team_screens.neighbors(world, lineup, slot))}.",
    "With {successor.surname} stepping in, our strength goes from {was} to {now}.",
  ]
}

// Selling a reserve leaves the first team as it is, unless they're standing in this week.
fn loss_of_reserve(world: World, id: PlayerId) -> List<Text> {
  known = "{knows_here(world, id)}."
  if starts_this_week(world, id) { [known] } else { ["The first team is untouched.", known] }
}
