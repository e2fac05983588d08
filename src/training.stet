// A club's weekly sessions, and the pairs who most need one.
part of world

pub spec fn World.can_train(self, pair: Pair, club: Int) -> Bool {
  squads.has(@players, club, pair.low)
    and @players[Int(pair.low)].absence is none
    and squads.has(@players, club, pair.high)
    and @players[Int(pair.high)].absence is none
}

// Holds the club's sessions for the week, and returns the pairs who turned up.
pub fn World.train(edit self, club: ClubId) -> List<Pair> {
  claim every pair: Pair {
    result.count(each => each == pair)
      == Int(@clubs[club].training.has(pair) and @can_train(pair, club))
  }

  claim every pair: Pair {
    @understanding.bond(pair).passes == (old @understanding).bond(pair).passes
      and @understanding.bond(pair).sessions
        == (old @understanding).bond(pair).sessions + result.count(each => each == pair)
  }

  present =
    @clubs[club].training.filter(pair => @is_fit_at(pair.low, club) and @is_fit_at(pair.high, club))
  @understanding.add_sessions(present)
  present
}

// The neighbors in this week's team who know each other least.
pub fn World.weakest_pairs(self, club: ClubId) -> TrainingPlan {
  claim result.size == 3
  claim every pair in result { @can_train(pair, club) }

  pairs = @team_sheet(club).pairs().sorted_by(pair => @understanding.bond(pair).level())
  copy pairs.first_items(sessions_per_week)
}
