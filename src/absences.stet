// Injuries and other excuses: how they begin, and how they end.
part of world

const absence_chance = 0.035

// Brings each absence a week nearer its end, and starts new ones, though never so many that a club
// is short.
pub fn World.update_absences(edit self) {
  // The dice are rolled for each available player, so a rest that was left would change the luck.
  proved require @clubs[our_club].resting.is_empty()
  claim every at, was in old @players { @players[at].club == was.club }

  var rng = @dice()
  for edit player in @players {
    if player.absence is some(absence) {
      player.absence = if absence.weeks > 1 {
        Absence { ..absence, weeks: absence.weeks - 1 }
      } else {
        none
      }
    }
  }

  for club in 0..club_count {
    for id in @available(club) {
      if not rng.chance(absence_chance) or @available(club).size <= team_size { continue }
      excuse = Excuse.all[rng.below(Excuse.all.size)]
      @players[Int(id)].absence = Absence { excuse, weeks: rng.between(1, excuse.longest_weeks) }
    }
  }
}

// Everyone is back after a break in the season.
pub fn World.end_absences(edit self) {
  claim squads.are_all_fit(@players)
  claim every at, was in old @players { @players[at] == Player { ..was, absence: none } }

  for edit player in @players { player.absence = none }
}
