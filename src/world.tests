test "each club is founded with sixteen players, who have different surnames" (seed: Int) {
  world = World(seed)
  for club in 0..8 { expect world.squad(club).size == 16 }
  expect Set.of(world.players.map(player => player.surname)).size == 128
}

test "a match teaches those who passed to each other, and not the bench" {
  var world = World(1)
  world.play_fixture(world.team_sheets())
  played = world.season.matches[0]
  pairs = world.understanding.pairs()
  expect pairs.sum(pair => world.understanding.bond(pair).passes)
    == played.record.moves.sum(move => move.chain.size - 1)
  neighbors = played.record.home.pairs() + played.record.away.pairs()
  expect pairs.size > 40 and pairs.all(pair => neighbors.has(pair))
}

test "an absent player misses training and the match, but keeps their place" {
  var world = World(1)
  world.players[6].absence = Absence { excuse: :flu, weeks: 1 }
  world.set_training(0, [Pair(6, 7), Pair(7, 13)])
  expect world.train(0) == [Pair(7, 13)]
  expect world.understanding.pairs() == [Pair(7, 13)]

  world.play_fixture(world.team_sheets())
  expect world.season.matches[0].record.home.players[6] is 13 | 14
  world.end_absences()
  expect world.team_sheet(0).players[6] == 6
}

test "absences run out, and never leave a club short" {
  var world = World(1)
  for at in 0..5 {
    world.players[at].absence = Absence { excuse: :back, weeks: 300 }
  }

  for _ in 0..299 {
    world.update_absences()
    expect world.available(0).size == 11
  }

  world.update_absences()
  expect world.player(0).absence is none
}

fn deal(player: PlayerId, seller: ClubId, buyer: ClubId, fee: Size = 0) -> Deal {
  Deal { player, seller, buyer, fee }
}

test "a transfer leaves a hole, and the pair's understanding waits for a reunion" {
  var world = World(1)
  for _ in 0..28 { world.play_fixture(world.team_sheets()) }
  world.set_training(0, [Pair(6, 7), Pair(1, 2)])
  level = world.understanding.level(6, 7)
  before = world.knowledge().rate(world.clubs[0].lineup).understanding

  world.transfer(deal(6, 0, 1, 100))
  expect world.clubs[0].funds == 700 and world.clubs[1].funds == 1100
  expect world.clubs[0].training == [Pair(1, 2)] and not world.clubs[0].lineup.players.has(6)
  expect world.knowledge().rate(world.clubs[0].lineup).understanding < before
  expect world.clubs[1].lineup.players.all(id => world.understanding.level(6, id) == 0)

  world.transfer(deal(7, 0, 1))
  expect level > 0 and world.understanding.level(6, 7) == level
}

test "each obstacle stops a transfer" {
  var world = World(1)
  expect world.transfer(deal(16, 1, 0, 601)) fails :too_dear
  expect world.transfer(deal(16, 2, 0)) fails :not_theirs
  world.transfer(deal(16, 1, 0, 600))
  expect world.transfer(deal(16, 0, 2)) fails :already_moved
  expect world.transfer(deal(27, 1, 2)) fails :last_keeper
  world.transfer(deal(17, 1, 0))
  expect world.transfer(deal(18, 1, 2)) fails :squad_too_small
  expect world.transfer(deal(33, 2, 0)) fails :squad_full
  world.play_fixture(world.team_sheets())
  expect world.transfer(deal(33, 2, 3)) fails :window_shut
}

test "a resting player misses the match as an absent one does, but still trains" {
  id = PlayerId(each(0..16))
  var rested = World(1)
  rested.set_substitutions([Substitution { on: 13, off: 6, minute: 46 }])
  var absent = copy rested
  rested.set_resting([id])
  absent.players[Int(id)].absence = Absence { excuse: :flu, weeks: 1 }
  rested.play_round(rested.team_sheets())
  absent.play_round(absent.team_sheets())
  expect rested.season == absent.season and rested.understanding == absent.understanding

  pair = Pair(id, if id == 0 { 1 } else { 0 })
  rested.set_training(0, [pair])
  expect rested.train(0) == [pair]
}

test "a sale can't leave fewer than eleven to play, and ends that player's rest" {
  var world = World(1)
  world.set_resting([5, 4, 3, 2, 1])
  expect world.transfer(deal(each(6, 13), 0, 1)) fails :needed_to_play
  world.transfer(deal(3, 0, 1))
  expect world.clubs[0].resting == [5, 4, 2, 1] and not world.is_resting(3)
  expect world.team_sheet(0).players.sorted() == world.available(0)
}
