// Changes the formation at arbitrary moments of a career.
import bytes
import random { Rng }
import ./career { Career }
import ./formation { Formation }
import ./lineup { Lineup }
import ./playing { any_surname_at, say }
import ./world { World }

fn any_shape(edit rng: Rng) -> Formation { Formation.all[rng.below(Formation.all.size)] }

fn any_other_order(world: World, edit rng: Rng) -> Text {
  match rng.below(10) {
    0..=2 => "swap {any_surname_at(world, 0, edit rng)} {any_surname_at(world, 0, edit rng)}"
    3 => "sell {any_surname_at(world, 0, edit rng)} yes"
    4 => "rest {any_surname_at(world, 0, edit rng)}"
    5 => "auto"
    else => if world.season.is_over() { "next" } else { "play" }
  }
}

// How good the first choice is, by the measure that NOTES.md gives for the "best" team.
fn measure(world: World) -> (Int, F64) {
  team = world.clubs[0].lineup
  var misplaced = 0, finishing = 0
  for slot, id in team.players {
    role = team.formation.role(slot)
    misplaced += Int((world.player(id).role == :keeper) != (role == :keeper))
    if role == :forward { finishing += world.player(id).talent_as(role) }
  }

  saving = world.player(team.players[0]).talent_as(:keeper)
  (-misplaced, world.knowledge().rate(team).total() + F64(saving) + 0.3 * F64(finishing))
}

test "trying other formations and coming back never leaves a worse team" {
  set_time_limit(120s)
  seed = each(1..=4)
  var career = Career(seed), rng = random.new(seed)
  while not career.is_over() {
    before = copy career.world
    for _ in 0..rng.between(1, 4) {
      _ = say(edit career, "formation {any_shape(edit rng).title}")
    }

    _ = say(edit career, "formation {before.clubs[0].lineup.formation.title}")
    expect measure(career.world) >= measure(before)
    expect career.world.clubs[0].lineup.players.sorted() == before.clubs[0].lineup.players.sorted()

    if rng.chance(0.3) {
      _ = say(edit career, "formation {any_shape(edit rng).title}")
    }

    _ = say(edit career, any_other_order(career.world, edit rng))
  }
}

test "`formation` starts from the places that the same eleven last had in that shape" {
  set_time_limit(120s)
  seed = each(1..=4)
  var career = Career(seed), rng = random.new(seed), left = List<Lineup>(), returns = 0
  while not career.is_over() {
    shape = any_shape(edit rng)
    current = copy career.world.clubs[0].lineup
    var start = Lineup { ..current, formation: shape }
    if shape != current.formation {
      if left.last_where(team => team.formation == shape) is some(last)
          and last.players.sorted() == current.players.sorted() {
        start = last
        returns += 1
      }

      left.push(current)
    }

    expected = career.world.knowledge().improve(start, current.players.sorted())
    _ = say(edit career, "formation {shape.title}")
    expect career.world.clubs[0].lineup == expected
    for _ in 0..rng.below(3) {
      _ = say(edit career, any_other_order(career.world, edit rng))
    }

    expect bytes.try_decode<Career>(bytes.encode(career)) == career and career.is_sound()
  }

  expect 20 <= returns <= left.size - 20
}
