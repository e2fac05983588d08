import ./player { Player }
import ./samples { acquaint, add_team }
import ./understanding { Understanding }

// A side of equally talented players, whose neighbors have exchanged this many passes.
data Recipe { talent: Talent = 5, passes: u8 = 200, formation: Formation = :four_four_two }

// Plays two sides against each other, and takes turns in who is at home, beginning with the first.
fn series(first: Recipe, second: Recipe, count: Size, seed: Int = 1) -> List<Record> {
  var players = List<Player>(), understanding = Understanding.new(), rng = random.new(seed)
  lineups = [first, second].map(recipe => {
    lineup = add_team(edit players, recipe.formation, recipe.talent)
    acquaint(edit understanding, lineup, recipe.passes)
    lineup
  })

  knowledge = Knowledge { players, understanding }
  List.filled_by(count, at => play_match(knowledge, lineups[at % 2], lineups[1 - at % 2], edit rng))
}

// The percentage of the decided matches that the first side wins.
fn win_rate(first: Recipe, second: Recipe) -> Int {
  var wins = 0, losses = 0
  for at, record in series(first, second, 400) {
    side = Side.all[at % 2]
    if record.goals(side) > record.goals(side.other()) { wins += 1 }
    if record.goals(side) < record.goals(side.other()) { losses += 1 }
  }

  100 * wins / (wins + losses)
}

test "the ball is accounted for from the first whistle to the last" (
  home: Recipe,
  away: Recipe,
  seed: Int,
) {
  record = series(home, away, 1, seed)[0]
  expect record.moves[0].side == :home and record.moves[0].start == :kickoff
  for at, move in record.moves {
    expect 1 <= move.minute <= 90
    formation = record.lineup(move.side).formation
    for step in 1..move.chain.size {
      expect formation.neighbors(move.chain[step - 1]).has(move.chain[step])
    }

    if move.is_shot() { expect move.reached is :final_third | :box }
    previous = record.moves.get(at - 1) else continue
    expect previous.minute <= move.minute
    if previous.minute <= 45 < move.minute {
      expect move.side == :away and move.start == :kickoff
      continue
    }

    expect move.side != previous.side
    match previous.ending {
      :goal => expect move.start == :kickoff
      :saved => expect move.start == :from_keeper and move.chain[0] == keeper_slot
      :wide => expect move.start == :goal_kick and move.chain[0] == keeper_slot
      :cut_out(pass) => expect move.start == :won_ball and move.chain[0] == pass.taken_by
    }
  }
}

test "scores look like soccer" {
  records = series(Recipe {}, Recipe {}, 400)
  home_goals = records.sum(record => record.goals(:home))
  away_goals = records.sum(record => record.goals(:away))
  expect 2 * 400 < home_goals + away_goals < 4 * 400
  expect home_goals > away_goals
}

test "poor players who know each other beat good strangers" {
  expect win_rate(Recipe { talent: 3, passes: 250 }, Recipe { talent: 7, passes: 0 }) >= 70
}

test "understanding makes up a gap of 5 in talent" {
  talent = each(1, 3, 5)
  expect win_rate(Recipe { talent, passes: 250 }, Recipe { talent: talent + 5, passes: 0 }) >= 65
}

test "talent tells between sides that know each other equally well" {
  expect win_rate(Recipe { talent: 6 }, Recipe { talent: 4 }) >= 65
}

test "no formation wins by itself" {
  expect 40 <= win_rate(Recipe { formation: each(Formation.all) }, Recipe {}) <= 60
}
