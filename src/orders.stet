// The manager's orders about the lineup, rests, substitutions and training.
import ./career { Career }
import ./club { our_club, sessions_per_week }
import ./formation { Formation }
import ./layout { listed }
import ./league_screens
import ./lineup { Lineup }
import ./operands { number_between, our_player, refuse }
import ./player { PlayerId }
import ./substitution {
  Condition, Substitution, earliest_minute, latest_minute, most_substitutions,
}
import ./team_screens
import ./understanding { Pair }
import ./world { World }

// Says what changing the first choice from `former` has done to the side.
fn effect(world: World, former: Lineup) -> Text {
  before = team_screens.strength(world, former)
  after = team_screens.strength_in_parts(world, world.clubs[our_club].lineup)
  "First-choice strength: {before} becomes {after}\n" + team_screens.stand_ins(world, our_club)
}

pub fn swap_players(edit career: Career, first_name: Str, second_name: Str) -> Text {
  first = our_player(career.world, first_name)
  second = our_player(career.world, second_name)
  if first == second { fail refuse("Name two different players.") }
  lineup = career.world.clubs[our_club].lineup
  (moved, slot) = match (lineup.slot_of(first), lineup.slot_of(second)) {
    (_, some(slot)) => (first, slot)
    (some(slot), none) => (second, slot)
    (none, none) => fail refuse(both_on_bench(career.world))
  }

  name = career.world.player(moved).surname
  other = career.world.player(lineup.players[slot]).surname
  change = if lineup.players.has(moved) { "changes places with" } else { "comes in for" }
  career.set_lineup(lineup.placing(moved, slot))
  "{name} {change} {other}.\n{effect(career.world, lineup)}"
}

fn both_on_bench(world: World) -> Text {
  reason = "Neither is in the first-choice eleven."
  if world.stand_ins(our_club).is_empty() { return reason }
  "{reason} To choose a stand-in, make them the understudy with `sub`, and `unsub` afterwards."
}

pub fn change_formation(edit career: Career, title: Str) -> Text {
  formation = Formation.all.first_where(
    each => each.title == title or each.title.replace("-", "") == title
  ) else fail refuse("The formations are {listed(Formation.all.map(each => copy each.title))}.")
  former = career.world.clubs[our_club].lineup
  career.change_formation(formation)
  lineup = career.world.clubs[our_club].lineup
  "{team_screens.pitch(career.world, lineup)}\n{effect(career.world, former)}"
}

// The assistant counts shooting and saving as well as strength, so the strength may fall. Absent
// and resting players are considered too, so that they don't lose their places for good.
pub fn let_assistant_pick(edit career: Career) -> Text {
  current = career.world.clubs[our_club].lineup
  lineup = career.world.knowledge().improve(current, career.world.squad(our_club))
  if lineup == current { return "Your assistant wouldn't change a thing.\n" }
  career.set_lineup(lineup)
  "{team_screens.pitch(career.world, lineup)}\n{effect(career.world, current)}"
}

pub fn rest(edit career: Career, name: Str) -> Text {
  id = our_player(career.world, name)
  if career.world.season.is_over() { fail refuse(league_screens.status(career)) }
  player = career.world.player(id)
  if player.absence is not none { fail refuse("{player.surname} is already out.") }
  if not career.world.can_spare(id, our_club) {
    fail refuse("Without {player.surname} we couldn't field eleven.")
  }

  if not career.world.is_resting(id) {
    // allow(slow-guard): seven players rest at most
    career.set_resting(career.world.clubs[our_club].resting + [id])
  }

  team_screens.rests(career.world)
}

pub fn unrest(edit career: Career, name: Str?) -> Text {
  var resting = List<PlayerId>()
  if name is some(given) {
    id = our_player(career.world, given)
    resting = career.world.clubs[our_club].resting.filter(other => other != id)
  }

  // allow(slow-guard): seven players rest at most
  career.set_resting(resting)
  team_screens.rests(career.world)
}

pub fn plan_substitution(
  edit career: Career,
  first_name: Str,
  second_name: Str,
  minute_word: Str,
  condition: Condition?,
) -> Text {
  first = our_player(career.world, first_name)
  second = our_player(career.world, second_name)
  minute = number_between(minute_word, "minute", earliest_minute, latest_minute)
  starters = career.world.clubs[our_club].lineup.players
  (on, off) = match (starters.has(first), starters.has(second)) {
    (false, true) => (first, second)
    (true, false) => (second, first)
    else => fail refuse("Name one first-choice player and one reserve.")
  }

  plan = career.world.clubs[our_club].substitutions
  for id in [first, second] {
    if plan.any(entry => entry.has(id)) {
      name = career.world.player(id).surname
      fail refuse("{name} is already in a substitution. Use `unsub` first.")
    }
  }

  if plan.size == most_substitutions {
    fail refuse("Only {most_substitutions} substitutions are allowed. Use `unsub` first.")
  }

  career.set_substitutions(plan + [Substitution { on, off, minute, condition }])
  team_screens.substitutions(career.world)
}

pub fn drop_substitutions(edit career: Career, name: Str?) -> Text {
  var plan = List<Substitution>()
  if name is some(given) {
    id = our_player(career.world, given)
    plan = career.world.clubs[our_club].substitutions.filter(entry => not entry.has(id))
  }

  career.set_substitutions(plan)
  team_screens.substitutions(career.world)
}

pub fn train(edit career: Career, first_name: Str, second_name: Str) -> Text {
  first = our_player(career.world, first_name)
  second = our_player(career.world, second_name)
  if first == second { fail refuse("It takes two to train.") }
  plan = career.world.clubs[our_club].training
  pair = Pair(first, second)
  if plan.has(pair) {
    fail refuse("{career.world.pair_name(pair)} already train together.")
  }

  if plan.size == sessions_per_week {
    fail refuse("There's time for only {sessions_per_week} pairs a week. Use `untrain` first.")
  }

  // allow(slow-guard): a plan has three pairs at most
  career.set_training(plan + [pair])
  team_screens.training_plan(career.world)
}

pub fn untrain(edit career: Career, name: Str?) -> Text {
  var plan = List<Pair>()
  if name is some(given) {
    id = our_player(career.world, given)
    plan = career.world.clubs[our_club].training.filter(pair => not pair.has(id))
  }

  career.set_training(plan)
  team_screens.training_plan(career.world)
}

pub fn train_weakest(edit career: Career) -> Text {
  career.set_training(career.world.weakest_pairs(our_club))
  team_screens.training_plan(career.world)
}
