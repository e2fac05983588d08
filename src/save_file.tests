// Forges saves that have a valid checksum, as someone with an editor could.
import bytes { Bytes }
import ./club { Club }
import ./commands
import ./league { Match, Row }
import ./player { Absence, Player, PlayerId }
import ./understanding { Bond, Pair }
import ./world { Deal }

// These are saved as the game's own types are, but have no private fields and keep no rules.
data RawSeason { draw: Int, matches: List<Match> = [] }
data RawUnderstanding { bonds: Map<Pair, Bond> = Map() }

data RawWorld {
  seed: Int,
  rolls: Size = 0,
  players: List<Player>,
  clubs: List<Club>,
  understanding: RawUnderstanding,
  season: RawSeason,
}

data RawCareer {
  world: RawWorld,
  past_tables: List<List<Row>> = [],
  rival_deals: List<Deal> = [],
  bid: Deal? = none,
}

RawCareer is Bytes { is_saved = true }

// The second season of league 1, after this many weeks.
fn honest(weeks: Size) -> RawCareer {
  var career = Career(1)
  for _ in 0..14 { _ = career.play_week() }
  _ = career.start_next_season()
  for _ in 0..weeks { _ = career.play_week() }
  bytes.try_decode<RawCareer>(bytes.encode(career)) else panic("the raw types match the game's")
}

fn with_checksum(body: [u8]) -> List<u8> { concat([heading, crc.crc32(0, body).be_bytes(), body]) }

fn load(raw: RawCareer) -> Career? { decode(with_checksum(bytes.encode(raw))) }

fn expect_refused(raw: RawCareer, forge: fn(edit RawCareer)) {
  var forged = copy raw
  forge(edit forged)
  expect load(forged) is none
}

// Where our reserves are in the list of players.
fn reserves(raw: RawCareer) -> List<Int> {
  var places = List<Int>()
  for at, player in raw.world.players {
    if player.club == 0 and not raw.world.clubs[0].lineup.players.has(PlayerId(at)) {
      places.push(at)
    }
  }

  places
}

const flu = Absence { excuse: :flu, weeks: 1 }

test "a save that's only been copied through the raw types is read" {
  expect load(honest(each(0, 1, 7, 14))) is not none
}

test "a save is refused if a club's squad breaks the rules" {
  raw = honest(1)
  expect_refused(
    raw,
    (edit forged) => for at in reserves(raw)[..3] { forged.world.players[at].club = none },
  )
  expect_refused(
    raw,
    (edit forged) => for edit player in forged.world.players {
      if player.club is none { player.club = 0 }
    },
  )
  expect_refused(
    raw,
    (edit forged) => for edit player in forged.world.players {
      if player.club == 3 { player.role = :forward }
    },
  )
  expect_refused(
    raw,
    (edit forged) => for id in raw.world.clubs[0].lineup.players[..6] {
      forged.world.players[Int(id)].absence = flu
    },
  )
}

test "a save is refused if a club's plans name a player who isn't its own" {
  raw = honest(1)
  ours = raw.world.clubs[0].lineup.players[0]
  outsider = each(raw.world.clubs[1].lineup.players[0], PlayerId(raw.world.players.size))
  expect_refused(raw, (edit forged) => {
    forged.world.clubs[0].lineup = raw.world.clubs[0].lineup.placing(outsider, 3)
  })

  expect_refused(raw, (edit forged) => { forged.world.clubs[0].training = [Pair(ours, outsider)] })
}

test "a save is refused if its calendar is impossible" {
  expect_refused(honest(1), (edit forged) => forged.world.season.matches.truncate(3))
  expect_refused(honest(1), (edit forged) => forged.world.season.matches.swap(0, 1))
  expect_refused(honest(7), (edit forged) => {
    forged.world.players[reserves(forged)[0]].absence = flu
  })
}
