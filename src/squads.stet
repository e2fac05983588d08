// Who is at each club. `players` is everyone who has been in the league, indexed by PlayerId.
import ./club { ClubId }
import ./player { Player, PlayerId, Role }

pub fn members(players: [Player], club: ClubId) -> List<PlayerId> {
  claim every id in result { Int(id) < players.size and players[Int(id)].club == club }

  var squad = List<PlayerId>()
  for at, player in players {
    if player.club == club { squad.push(PlayerId(at)) }
  }

  squad
}

pub fn size(players: [Player], club: ClubId) -> Size {
  players.count(player => player.club == club)
}

pub fn count_in_role(players: [Player], club: ClubId, role: Role) -> Size {
  players.count(player => player.club == club and player.role == role)
}
