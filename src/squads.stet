// Who is at each club. `players` is everyone who has been in the league, indexed by PlayerId.
import ./club { ClubId, club_count }
import ./player { Player, PlayerId, Role }

pub spec fn has(players: [Player], club: Int, id: PlayerId) -> Bool {
  Int(id) < players.size and players[Int(id)].club == club
}

pub spec fn head_count(players: [Player], club: Int) -> Int {
  players.count(player => player.club == club)
}

pub spec fn keeper_count(players: [Player], club: Int) -> Int {
  players.count(player => player.club == club and player.role == :keeper)
}

pub spec fn is_legal(players: [Player], club: Int) -> Bool {
  14 <= head_count(players, club) <= 18 and keeper_count(players, club) >= 1
}

pub spec fn fit_count(players: [Player], club: Int) -> Int {
  players.count(player => player.club == club and player.absence is none)
}

// Whether these are fit players of this club, without whom it still has eleven.
pub spec fn can_rest(players: [Player], club: Int, resting: [PlayerId]) -> Bool {
  (every id in resting { has(players, club, id) and players[Int(id)].absence is none })
    and fit_count(players, club) - resting.size >= 11
}

pub spec fn are_all_fit(players: [Player]) -> Bool {
  every player in players { player.absence is none }
}

// Whether the other clubs have just the players that they had.
pub spec fn spares_others(before: [Player], after: [Player], club: Int) -> Bool {
  after.size >= before.size
    and (every at, was in before { was.club == club or after[at] == was })
    and every other in 0..club_count {
      other == club
        or (head_count(after, other) == head_count(before, other)
          and keeper_count(after, other) == keeper_count(before, other))
    }
}

// Whether this club has just the players that it had.
pub spec fn has_same_members(before: [Player], after: [Player], club: Int) -> Bool {
  after.size == before.size
    and every at, was in before { (after[at].club == club) == (was.club == club) }
}

pub fn members(players: [Player], club: ClubId) -> List<PlayerId> {
  claim every id: PlayerId { result.has(id) == has(players, club, id) }
  claim result.size == head_count(players, club)
  claim result.count(id => players[Int(id)].absence is none) == fit_count(players, club)
  claim result.all_distinct(id => id)

  var squad = List<PlayerId>()
  for at, player in players {
    if player.club == club { squad.push(PlayerId(at)) }
  }

  squad
}

pub fn size(players: [Player], club: ClubId) -> Size {
  players.count(player => player.club == club)
}

pub fn count_in_role(players: [Player], club: ClubId, role: Role) -> Size {
  players.count(player => player.club == club and player.role == role)
}
