import ./formation { Formation }
import ./player { Player, PlayerId }
import ./samples { acquaint, add_team, sample_player }
import ./understanding { Understanding }

// A side of equally talented players, whose neighbors have exchanged this many passes.
data Recipe { talent: Talent = 5, passes: u8 = 200, formation: Formation = :four_four_two }

// Plays two sides against each other, and takes turns in who is at home, beginning with the first.
fn series(first: Recipe, second: Recipe, count: Size, seed: Int = 1) -> List<Record> {
  var players = List<Player>(), understanding = Understanding.new(), rng = random.new(seed)
  lineups = [first, second].map(recipe => {
    lineup = add_team(edit players, recipe.formation, recipe.talent)
    acquaint(edit understanding, lineup, recipe.passes)
    lineup
  })

  knowledge = Knowledge { players, understanding }
  List.filled_by(
    count,
    at => play_match(knowledge, lineups[at % 2], lineups[1 - at % 2], [], edit rng),
  )
}

// The percentage of the decided matches that the first side wins.
fn win_rate(first: Recipe, second: Recipe) -> Int {
  var wins = 0, losses = 0
  for at, record in series(first, second, 400) {
    side = Side.all[at % 2]
    if record.goals(side) > record.goals(side.other()) { wins += 1 }
    if record.goals(side) < record.goals(side.other()) { losses += 1 }
  }

  100 * wins / (wins + losses)
}

test "the ball is accounted for from the first whistle to the last" (
  home: Recipe,
  away: Recipe,
  seed: Int,
) {
  record = series(home, away, 1, seed)[0]
  expect record.moves[0].side == :home and record.moves[0].start == :kickoff
  for at, move in record.moves {
    expect 1 <= move.minute <= 90
    formation = record.lineup(move.side).formation
    for step in 1..move.chain.size {
      expect formation.neighbors(move.chain[step - 1]).has(move.chain[step])
    }

    if move.is_shot() { expect move.reached is :final_third | :box }
    previous = record.moves.get(at - 1) else continue
    expect previous.minute <= move.minute
    if previous.minute <= 45 < move.minute {
      expect move.side == :away and move.start == :kickoff
      continue
    }

    expect move.side != previous.side
    match previous.ending {
      :goal => expect move.start == :kickoff
      :saved => expect move.start == :from_keeper and move.chain[0] == keeper_slot
      :wide => expect move.start == :goal_kick and move.chain[0] == keeper_slot
      :cut_out(pass) => expect move.start == :won_ball and move.chain[0] == pass.taken_by
    }
  }
}

test "scores look like soccer" {
  records = series(Recipe {}, Recipe {}, 400)
  home_goals = records.sum(record => record.goals(:home))
  away_goals = records.sum(record => record.goals(:away))
  expect 2 * 400 < home_goals + away_goals < 4 * 400
  expect home_goals > away_goals
}

test "poor players who know each other beat good strangers" {
  expect win_rate(Recipe { talent: 3, passes: 250 }, Recipe { talent: 7, passes: 0 }) >= 70
}

test "understanding makes up a gap of 5 in talent" {
  talent = each(1, 3, 5)
  expect win_rate(Recipe { talent, passes: 250 }, Recipe { talent: talent + 5, passes: 0 }) >= 65
}

test "talent tells between sides that know each other equally well" {
  expect win_rate(Recipe { talent: 6 }, Recipe { talent: 4 }) >= 65
}

test "no formation wins by itself" {
  expect 40 <= win_rate(Recipe { formation: each(Formation.all) }, Recipe {}) <= 60
}

test "fresh legs are a point for each whole 15 minutes, up to a talent of 10, and not in goal" {
  expect [2, 14, 15, 29, 46, 89, 90].map(minute => with_fresh_legs(3, 6, minute))
    == [3, 3, 4, 4, 6, 8, 9]
  expect with_fresh_legs(7, 6, 60) == 10 and with_fresh_legs(3, keeper_slot, 90) == 3
}

// Two sides of strangers with talent 5, and a bench of these players, who are numbered from 22.
fn with_strangers(bench: [Player], check: fn(Knowledge, Lineup, Lineup)) {
  var players = List<Player>()
  home = add_team(edit players, :four_four_two, 5)
  away = add_team(edit players, :four_four_two, 5)
  players.extend(bench)
  understanding = Understanding.new()
  check(Knowledge { players, understanding }, home, away)
}

test "fresh legs add to the talent in that place, and last through a later change" {
  with_strangers(
    [sample_player(:forward, 6), sample_player(:defender, 9)],
    (knowledge, home, _) => {
      var team = Team.starting(knowledge, home, home_advantage)
      team.bring_on(knowledge, Substitution { on: 22, off: 1, minute: 2 }, 31)
      team.bring_on(knowledge, Substitution { on: 23, off: 0, minute: 2 }, 80)
      expect team.lineup.players[..3] == [23, 22, 2]
      expect team.actors[..3].map(actor => actor.talent) == [1, 4, 5]
      outlet = team.actors[2].outlets.first_where(each => each.slot == 1)
      expect outlet?.strength == basic_competence + home_advantage + 4 * (5 + 4)
    },
  )
}

test "a change takes no time and no luck, so one that weakens nobody leaves the play as it was" (
  seed: Int,
) {
  // With fresh legs at half time, the midfielder is as good as the one who goes off.
  bench = [sample_player(:keeper, 5), sample_player(:midfielder, 2)]
  with_strangers(bench, (knowledge, home, away) => {
    plan: List<Substitution> = [
      Substitution { on: 22, off: 0, minute: 46 },
      Substitution { on: 23, off: 6, minute: 46 },
    ]
    var one = random.new(seed), other = random.new(seed)
    changed = play_match(knowledge, home, away, plan, edit one)
    expect changed.moves == play_match(knowledge, home, away, [], edit other).moves
    expect changed.replacements.map(made => (made.on, changed.moves[made.before].minute))
      == [(PlayerId(22), 46), (PlayerId(23), 46)]
  })
}
