// Names for new players.
import random { Rng }
import ./player { Player }

const first_name_list = """
  Ada Alf Amir Arthur Bea Bert Cal Col Dai Dev Dot Eddie Elsie Femi Fran Gus Hattie Hugh Ivy Jan
  Jo Kit Len Lou Mabel Mo Nell Ned Olly Pat Priya Ray Reg Rosa Sam Sid Stan Tess Tom Vic Wilf Win
  Yusuf Zoe
  """

// There are more of these than the squads have places, and none is the start of another.
const surname_list = """
  Abbott Ackroyd Adeyemi Alcock Appleby Archer Ash Askew Bagley Bains Baker Banks Barlow Bell
  Birch Blake Bolt Booth Bowen Bragg Brook Budd Bunting Burke Butler Cable Carter Chalk Chen Clay
  Cobb Cole Cooper Costa Crabbe Crane Croft Cross Dale Darby Dawes Dhillon Diggle Dodd Doyle Drake
  Duffy Dunn Dyer Eames Eccles Elder Ellis Evans Farrow Fenn Finch Fisher Flint Fogg Ford Fox
  Frost Fry Gale Garner Gibbs Gill Glover Gough Grant Green Gupta Hale Harper Hart Hayes Heath
  Hicks Hobbs Holt Hooper Howe Hunt Hussain Ingram Irwin Ives Jarvis Jenks Jolly Joyce Judd Kaur
  Keane Kemp Khan Kirk Knott Kowal Lamb Lane Leach Lewis Lloyd Lock Lowe Lucas Lynch Mason Mead
  Mensah Miller Moon Moss Mudd Murphy Nash Neal Noakes Nolan Novak Nunn Oakes Odell Ogden Okafor
  Orme Owen Page Parry Patel Peake Perks Pike Platt Plum Poole Potts Price Pugh Quigley Quinn Rao
  Reed Rhodes Rigby Roach Rook Rossi Rowe Rudd Russell Salt Sawyer Shah Sharp Silva Singh Slater
  Snell Sparks Squire Stone Swift Tanner Tate Thorne Tibbs Todd Tranter Tuck Turner Underhill
  Upton Usher Vale Vaughan Vickers Voss Wade Walsh Ward Webb Wells West Whittle Wilde Wolfe Wren
  Wyatt Yates Yeo Young Zielinski
  """

const first_names: List<Text> = first_name_list.words().map(word => copy word)
const surnames: List<Text> = surname_list.words().map(word => copy word)
const own_surnames: Set<Text> = Set.of(surnames)

pub fn choose_first_name(edit rng: Rng) -> Text { first_names[rng.below(first_names.size)] }

fn surnames_in_use(players: [Player]) -> List<Text> {
  players.filter(player => player.club is not none).map(player => copy player.surname)
}

// An edited save may have surnames of its own. These are the game's that can't be taken for one.
fn usable_surnames(players: [Player]) -> List<Text> {
  edited = surnames_in_use(players)
    .filter(name => not own_surnames.has(name))
    .map(name => name.lower_ascii())
  surnames.filter(name => not edited.any(other => {
    name.lower_ascii().starts_with(other) or other.starts_with(name.lower_ascii())
  }))
}

// Commands name players by surname, so no two who are still playing share one. A retired player's
// is reused only when the rest have run out.
pub fn choose_surname(players: [Player], edit rng: Rng) -> Text {
  usable = usable_surnames(players)
  ever_used = Set.of(players.map(player => player.surname))
  if rng.choice(usable.filter(name => not ever_used.has(name))) is some(name) { return name }
  in_use = Set.of(surnames_in_use(players))
  rng.choice(usable.filter(name => not in_use.has(name)))
    else panic("there are more surnames than places")
}

// Whether there will be a surname for each youth, even if all of these places are filled.
pub fn are_enough(players: [Player], places: Size) -> Bool {
  usable_surnames(players).size > places
}

const longest_name = 20

// Whether this is fit to print in a table and to type as one word.
pub fn is_name(text: Str) -> Bool {
  1 <= text.size <= longest_name and text.bytes.all(byte => byte.is_letter())
}

// Whether a command can name each of those who are still playing.
pub fn are_unambiguous(players: [Player]) -> Bool {
  in_use = surnames_in_use(players).map(name => name.lower_ascii())
  in_use.all(name => in_use.count(other => other.starts_with(name)) == 1)
}

test "every name would be accepted from a save" {
  expect (first_names + surnames).all(name => is_name(name))
}

test "every place has a surname that can be typed without doubt" {
  expect surnames.size > 8 * 18
  for name in surnames { expect surnames.count(other => other.starts_with(name)) == 1 }
}
