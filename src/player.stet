// One player. What they share with a partner is in understanding.stet.
import ./club { ClubId }

pub type PlayerId = distinct Int where it >= 0
pub type Talent = Int where 1 <= it <= 10

pub table Role | code: Str | title: Str {
  keeper       | "GK"      | "keeper"
  defender     | "DF"      | "defender"
  midfielder   | "MF"      | "midfielder"
  forward      | "FW"      | "forward"
}

pub table Excuse | text: Str                       | longest_weeks: Size {
  hamstring      | "pulled a hamstring"            | 3
  ankle          | "turned an ankle on a molehill" | 3
  back           | "put their back out"            | 2
  flu            | "has the flu"                   | 1
  shifts         | "is on night shifts"            | 2
  wedding        | "has a wedding to go to"        | 1
  farm           | "is needed on the farm"         | 2
  baby           | "has a new baby"                | 2
}

pub data Absence { excuse: Excuse, weeks: Size } where weeks >= 1

pub data Player {
  first_name: Text,
  surname: Text,
  role: Role,
  talent: Talent,
  age: Size,
  club: ClubId? = none,  // This is none once they've left the game.
  absence: Absence? = none,
  has_moved: Bool = false,  // Whether they've changed club this season.
}

pub fn Player.full_name(self) -> Text { "{@first_name} {@surname}" }

pub const last_playing_age = 35

pub fn Player.is_in_last_season(self) -> Bool { @age >= last_playing_age }

// What a buyer pays, in pounds. The market sees talent and age, and is blind to understanding.
pub fn Player.value(self) -> Size { (@talent * @talent * age_rate(@age)).round_up(5) }

table age_rate(age: Size) -> Size {
  0..=23  => 11
  24..=29 => 9
  30..=32 => 5
  else    => 2
}

// What's left of the player's talent in this role. Each line of the team away from their own costs
// two points, and going into or out of goal costs all of it.
pub fn Player.talent_as(self, role: Role) -> Talent {
  claim result <= @talent
  claim if role == @role { result == @talent }

  if (role == :keeper) != (@role == :keeper) { return 1 }
  max(1, @talent - 2 * (Int(role) - Int(@role)).abs())
}

test "talent shrinks out of position" {
  back = Player { first_name: "Sam", surname: "Ash", role: :defender, talent: 7, age: 25 }
  expect Role.all.map(role => back.talent_as(role)) == [1, 7, 5, 3]
  expect Player { ..back, talent: 2 }.talent_as(:forward) == 1
  expect Player { ..back, role: :keeper }.talent_as(:defender) == 1
}
