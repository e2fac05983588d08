// A club's players, its lineup and its plans, and the partnerships that it depends on.
import ./club { ClubId, club_name, our_club, sessions_per_week }
import ./formation { Slot, team_size }
import ./layout { bar, columns, listed, paragraph, screen_width }
import ./lineup { Lineup }
import ./player { Player, PlayerId, Role }
import ./substitution { most_substitutions }
import ./understanding { Level, Pair }
import ./world { World }

table closeness(level: Level) -> Str {
  0..=14  => "strangers"
  15..=34 => "on nodding terms"
  35..=54 => "getting there"
  55..=74 => "old friends"
  else    => "telepathic"
}

fn remarks(world: World, id: PlayerId) -> Text {
  player = world.player(id)
  var remarks = List<Text>()
  if player.absence is some(absence) { remarks.push("out {absence.weeks.with_noun("week")}") }
  if world.is_resting(id) { remarks.push("resting") }
  if player.is_in_last_season() { remarks.push("last season") }
  remarks.join(", ")
}

pub fn introduce(player: Player) -> Text {
  "{player.full_name()} ({player.role.code}, age {player.age}, talent {player.talent})"
}

pub fn strength(world: World, lineup: Lineup) -> Text {
  world.knowledge().rate(lineup).total().to_fixed(1)
}

pub fn strength_in_parts(world: World, lineup: Lineup) -> Text {
  rating = world.knowledge().rate(lineup)
  parts = "talent {rating.talent.to_fixed(1)} + understanding {rating.understanding.to_fixed(1)}"
  "{rating.total().to_fixed(1)} ({parts})"
}

// Draws the team attacking up the screen, with the understanding between those side by side.
pub fn pitch(world: World, lineup: Lineup) -> Text {
  var text = ""
  for role in Role.all.reversed() {
    var line = ""
    for at, slot in lineup.formation.line(role) {
      id = lineup.players[slot]
      if at > 0 {
        line.add(" -{world.understanding.level(lineup.players[slot - 1], id)}- ")
      }

      line.add(world.player(id).surname)
    }

    text.add(line.pad_start((screen_width + line.size) / 2) + "\n")
  }

  text
}

// The player's neighbors, from the best known to the least.
pub fn neighbors(world: World, lineup: Lineup, slot: Slot) -> List<Text> {
  id = lineup.players[slot]
  others = lineup.formation.neighbors(slot).map(other => lineup.players[other])
  others
    .sorted_by(other => -world.understanding.level(id, other))
    .map(other => "{world.player(other).surname} {world.understanding.level(id, other)}")
}

// Why the player will miss the next match, if they will.
fn reason_for_missing(world: World, id: PlayerId) -> Text? {
  if world.is_resting(id) { return "is resting" }
  absence = try world.player(id).absence
  "{absence.excuse.text} ({absence.weeks.with_noun("week")})"
}

// Says who stands in for each absent or resting player.
pub fn stand_ins(world: World, club: ClubId) -> Text {
  var text = ""
  for each in world.stand_ins(club) {
    reason = reason_for_missing(world, each.missing) else panic("a first choice who can play does")
    stand_in = world.player(each.reserve).surname
    text.add(paragraph("{world.player(each.missing).surname} {reason}, so {stand_in} stands in."))
  }

  text
}

// Who of ours is resting, and all of this week's stand-ins.
pub fn rests(world: World) -> Text {
  names = world.clubs[our_club].resting.map(id => world.player(id).surname)
  paragraph(if names.is_empty() { "nobody" } else { names.join(", ") }, "Resting: ")
    + stand_ins(world, our_club)
}

// Our plan, with a mark on each entry that's idle.
pub fn substitutions(world: World) -> Text {
  plan = world.clubs[our_club].substitutions
  sheet = world.team_sheet(our_club)
  var text = "Substitutions: {plan.size} of {most_substitutions} planned\n"
  for entry in plan {
    who = "{world.player(entry.on).surname} for {world.player(entry.off).surname}"
    text.add("  {who} from {entry.minute}'")
    if entry.condition is some(condition) { text.add(" if {condition.name}") }
    text.add(if world.can_substitute(entry, sheet) { "\n" } else { " (not this week)\n" })
  }

  text
}

pub fn training_plan(world: World) -> Text {
  plan = world.clubs[our_club].training
  heading = "Training: {plan.size} of {sessions_per_week} weekly sessions in use"
  if plan.is_empty() {
    return paragraph("{heading}. Try `train NAME NAME`, or `coach`.")
  }

  "{heading}\n{partnerships(world, plan)}"
}

// Says who has taken the place of each player who has left our lineup.
pub fn successors(world: World, before: Lineup) -> Text {
  now = world.clubs[our_club].lineup
  var changes = List<Text>()
  for slot, id in now.players {
    was = before.players[slot]
    if id != was {
      changes.push("{world.player(id).surname} comes in for {world.player(was).surname}")
    }
  }

  team = if changes.is_empty() { "The team is unchanged." } else { "{listed(changes)}." }
  paragraph("{team} Strength is now {strength_in_parts(world, now)}.")
}

pub fn lineup(world: World, club: ClubId) -> Text {
  sheet = world.team_sheet(club)
  var rows: List<List<Text>> = [["", "Player", "Talent", "Hole", "Knows best", "Knows least", ""]]
  for slot, id in sheet.players {
    player = world.player(id)
    role = sheet.formation.role(slot)
    known = neighbors(world, sheet, slot)
    rows.push([
      role.code,
      player.surname,
      "{player.talent_as(role)}",
      world.knowledge().hole(sheet, slot).to_fixed(1),
      known[0],
      known[known.size - 1],
      if role == player.role { remarks(world, id) } else { "really a {player.role.title}" },
    ])
  }

  bench = world.available(club).filter(id => not sheet.players.has(id)).map(id => {
    player = world.player(id)
    "{player.surname} ({player.role.code} {player.talent})"
  })

  heading =
    "{club_name(club)}, {sheet.formation.title}. Strength {strength_in_parts(world, sheet)}\n"
  bench_line = paragraph(if bench.is_empty() { "nobody" } else { bench.join(", ") }, "Bench: ")
  plan = if world.clubs[club].substitutions.is_empty() { "" } else { substitutions(world) }
  [
    heading,
    pitch(world, sheet),
    columns("llrrlll", rows),
    bench_line + stand_ins(world, club) + plan,
  ].join("\n")
}

pub fn squad(world: World, club: ClubId) -> Text {
  lineup = world.clubs[club].lineup
  sheet = world.team_sheet(club)
  price_title = if club == our_club { "Value" } else { "Price" }
  var rows: List<List<Text>> = [["", "Player", "Age", "Talent", "Hole", price_title, ""]]
  for id in world.squad(club).sorted_by(id => Int(world.player(id).role)) {
    player = world.player(id)
    hole = if lineup.slot_of(id) is some(slot) {
      world.knowledge().hole(lineup, slot).to_fixed(1)
    } else if sheet.players.has(id) {
      "stand-in"
    } else {
      "bench"
    }

    rows.push([
      player.role.code,
      player.full_name(),
      "{player.age}",
      "{player.talent}",
      hole,
      "£{if club == our_club { player.value() } else { world.asking_price(id, club) }}",
      remarks(world, id),
    ])
  }

  "{club_name(club)}, with £{world.clubs[club].funds} in the bank\n{columns("llrrrrl", rows)}"
}

fn pair_table(world: World, pairs: [Pair], name: fn(Pair) -> Text) -> Text {
  var rows: List<List<Text>> = [["", "Passes", "Sessions", "", "Understanding"]]
  for pair in pairs {
    bond = world.understanding.bond(pair)
    level = bond.level()
    rows.push([
      name(pair),
      "{bond.passes}",
      "{bond.sessions}",
      "{level}",
      "{bar(level)} {closeness(level)}",
    ])
  }

  columns("lrrrl", rows)
}

pub fn partnerships(world: World, pairs: [Pair]) -> Text {
  pair_table(world, pairs, pair => world.pair_name(pair))
}

pub fn closest_first(world: World, pairs: [Pair]) -> List<Pair> {
  pairs.sorted_by(pair => {
    bond = world.understanding.bond(pair)
    (-bond.level(), -bond.passes)
  })
}

// Names the player whose loss would hurt most.
pub fn linchpin(world: World, lineup: Lineup) -> Text {
  knowledge = world.knowledge()
  slot = List.filled_by(team_size, slot => knowledge.hole(lineup, slot)).find_max_by(hole => hole)
    else panic("a lineup has players")
  player = world.player(lineup.players[slot])
  who = introduce(player)
  cost = knowledge.hole(lineup, slot).to_fixed(1)
  paragraph(
    "The side leans most on {who}. A stranger as talented would cost it {cost} of its strength."
  )
}

pub fn partners(world: World, club: ClubId) -> Text {
  sheet = world.team_sheet(club)
  table = partnerships(world, closest_first(world, sheet.pairs()))
  "The partnerships in {club_name(club)}'s team\n{table}\n{linchpin(world, sheet)}"
}

const partners_shown = 12

// A player stops aging on leaving the game, so one who is too young to have retired was let go.
fn way_of_leaving(player: Player) -> Str {
  if player.is_in_last_season() { "retired" } else { "released" }
}

pub fn player(world: World, id: PlayerId, club: ClubId) -> Text {
  player = world.player(id)
  facts = "{player.role.title}, {club_name(club)}. Age {player.age}, talent {player.talent}."
  var text = "{player.full_name()}, {facts}\n"
  if player.is_in_last_season() { text.add("Retires at the end of this season.\n") }
  lineup = world.clubs[club].lineup
  if lineup.slot_of(id) is some(slot) {
    text.add(paragraph("Plays next to {listed(neighbors(world, lineup, slot))}."))
  }

  pairs = closest_first(world, world.understanding.pairs().filter(pair => pair.has(id)))
  if pairs.is_empty() { return text + "Hasn't played or trained with anyone yet.\n" }
  text + "\n" + pair_table(world, pairs.first_items(partners_shown), pair => {
    other = world.player(if pair.low == id { pair.high } else { pair.low })
    elsewhere = other.club else return "{other.surname} ({way_of_leaving(other)})"
    if elsewhere == club { other.surname } else { "{other.surname} ({club_name(elsewhere)})" }
  })
}
