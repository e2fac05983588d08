// The clubs of the league.
import ./formation { Formation }
import ./lineup { Lineup }
import ./player { PlayerId, Talent }
import ./substitution { SubstitutionPlan }
import ./understanding { Pair }

pub const club_count = 8
pub type ClubId = Int where 0 <= it < club_count

// The club that the person at the keyboard manages.
pub const our_club: ClubId = 0

// What never changes about a club. `talent` is its founders' average, and `funds` is in pounds.
// `appetite` is the percentage of windows in which it looks for a signing.
pub table Village | title: Str | talent: Talent | funds: Size | appetite: Size
    | formation: Formation {
  nether | "Nether Wallop" | 5 | 600  | 0  | :four_four_two
  grange | "Grange Park"   | 6 | 1200 | 90 | :four_three_three
  abbots | "Abbots Leigh"  | 6 | 500  | 25 | :four_four_two
  mill   | "Mill End"      | 5 | 400  | 50 | :three_five_two
  stoke  | "Stoke Parva"   | 5 | 500  | 35 | :five_three_two
  fen    | "Fen Drayton"   | 4 | 300  | 35 | :four_four_two
  cold   | "Cold Ashby"    | 5 | 400  | 10 | :four_three_three
  piddle | "Piddle Hinton" | 4 | 300  | 50 | :five_three_two
}

pub fn village(club: ClubId) -> Village { Village.all[club] }

pub fn club_name(club: ClubId) -> Str { village(club).title }

pub const sessions_per_week = 3

// The pairs who train each week.
pub type TrainingPlan = List<Pair>
  where it.size <= sessions_per_week,
    every a in 0..it.size {
      every b in 0..a { it[a] != it[b] }
    }

// The players who are left out of the next match, in the order that the manager named them.
pub type Rests = List<PlayerId>
  where every a in 0..it.size {
    every b in 0..a { it[a] != it[b] }
  }

// The lineup is the first choice. Absent and resting players keep their places in it.
pub data Club {
  funds: Size,
  lineup: Lineup,
  training: TrainingPlan = [],
  substitutions: SubstitutionPlan = [],
  resting: Rests = [],
}
