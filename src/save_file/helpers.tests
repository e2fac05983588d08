// Forges saves that have a valid checksum, as someone with an editor could.
import bytes { Bytes }
import ../career { Career }
import ../club { Club }
import ../commands
import ../formation { Formation }
import ../league { Match, Row }
import ../lineup { Lineup }
import ../player { Player, PlayerId }
import ../save_file { decode_body, reopened, with_checksum }
import ../understanding { Bond, Pair }
import ../world { Deal }

// These are saved as the game's own types are, but have no private fields and keep no rules.
pub data RawSeason { draw: Int, matches: List<Match> = [] }
pub data RawUnderstanding { bonds: Map<Pair, Bond> = Map() }

pub data RawWorld {
  seed: Int,
  rolls: Size = 0,
  players: List<Player>,
  clubs: List<Club>,
  understanding: RawUnderstanding,
  season: RawSeason,
}

pub data RawCareer {
  world: RawWorld,
  past_tables: List<List<Row>> = [],
  rival_deals: List<Deal> = [],
  bid: Deal? = none,
  former_lineups: Map<Formation, Lineup> = Map(),
}

pub RawCareer is Bytes { is_saved = true }

// The second season of league 1, after this many weeks.
pub fn honest(weeks: Size) -> RawCareer {
  var career = Career(1)
  for _ in 0..14 { _ = career.play_week() }
  _ = career.start_next_season()
  for _ in 0..weeks { _ = career.play_week() }
  bytes.try_decode<RawCareer>(bytes.encode(career)) else panic("the raw types match the game's")
}

pub fn load(raw: RawCareer) -> Career? { decode_body(bytes.encode(raw)) }

pub fn opened(raw: RawCareer) -> Career { load(raw) else panic("the save is accepted") }

// Where our reserves are in the list of players.
pub fn reserves(raw: RawCareer) -> List<Int> {
  var places = List<Int>()
  for at, player in raw.world.players {
    if player.club == 0 and not raw.world.clubs[0].lineup.players.has(PlayerId(at)) {
      places.push(at)
    }
  }

  places
}

// Looks at every screen, makes each kind of order, and plays on into the next season. What it
// would save then has to open.
pub fn tour(take career: Career) {
  _ = commands.welcome_back(career)
  ours = career.world.player(career.world.squad(0)[0]).surname
  var lines: List<Text> = [
    "table 1",
    "table",
    "fixtures",
    "results",
    "market",
    "player {ours}",
    "train",
  ]
  for club in ["nether", "grange", "abbots", "mill", "stoke", "fen", "cold", "piddle"] {
    lines.append(["lineup", "squad", "partners", "report", "moves"].map(verb => "{verb} {club}"))
  }

  lines.extend(["formation 433", "formation 442"])
  lines.extend(["sell {ours} yes", "coach", "auto", "play 7", "next", "play"])
  for line in lines { expect commands.respond(edit career, line) is :show(_) }
  expect reopened(career) == career
}

// A save that would have crashed the game at the end of the career, for main's tests.
pub fn save_without_our_row() -> List<u8> {
  var raw = honest(0)
  raw.past_tables[0].retain(row => row.club != 0)
  with_checksum(bytes.encode(raw))
}

test "a save that's only been copied through the raw types is read" {
  expect load(honest(each(0, 1, 7, 14))) is not none
}
