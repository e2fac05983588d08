// What happens between seasons: everyone gets a year older, and the oldest make way for the young.
part of world

const oldest_to_improve = 23
const youngest_to_decline = 32
const change_chance = 0.4
pub const youth_age = 17

// The youth team fills a squad up to this size, with whichever role is furthest below its share.
const usual_squad_size = 16

table usual_count(role: Role) -> Size {
  :keeper     => 2
  :defender   => 5
  :midfielder => 5
  :forward    => 4
}

pub type Change = retired | improved | declined | promoted

pub data SummerNews { player: PlayerId, club: ClubId, change: Change }

pub fn World.pass_summer(edit self, draw: Draw) -> List<SummerNews> {
  require @season.is_over()
  proved require @clubs[our_club].resting.is_empty()
  claim squads.are_all_fit(@players) and @season.matches.is_empty()

  // Nobody changes club over the summer, and everyone who plays on may move again.
  claim every at, was in old @players { stays_or_leaves(was, @players[at]) }

  // We lose nobody before their season at 35.
  claim every at, was in old @players { stays_if_ours(was, @players[at]) }

  @end_absences()
  var aging_dice = @dice(), youth_dice = List.filled_by(club_count, _ => @dice())

  // Squads are short until the youths arrive, so these steps get parts of the World and not itself.
  spec before = @players
  var news = age_players(edit @players, edit aging_dice)
  prove every club in 0..club_count { has_room_for_a_keeper(@players, club) } by {
    aging_leaves_room(before, @players, club)
  }

  for club in 0..club_count {
    invariant @players.size >= before.size
      and every at, was in before { stays_or_leaves(was, @players[at]) }
    invariant every at, was in before { stays_if_ours(was, @players[at]) }
    invariant every done in 0..club { squads.is_legal(@players, done) }
    invariant every done in 0..club { names_own_players(@clubs[done], done, @players) }

    invariant every plans in @clubs { plans.resting.is_empty() }
    invariant every waiting in club..club_count { has_room_for_a_keeper(@players, waiting) }

    for player in promote_youth(edit @players, club, edit youth_dice[club]) {
      news.push(SummerNews { player, club, change: :promoted })
    }

    if club != our_club { release_reserves(edit @players, club, @clubs[club].lineup) }
    mend_plans(edit @clubs[club], club, @players, @understanding)
  }

  // Everyone is fit and nobody is resting, so a legal squad has eleven to play.
  prove every club in 0..club_count {
    squads.fit_count(@players, club) == squads.head_count(@players, club)
  }

  prove squads.is_legal(@players, our_club) and @clubs[our_club].resting.is_empty()
  @season = Season(draw)
  news
}

// A squad can be full only if it has its keeper already.
spec fn has_room_for_a_keeper(players: [Player], club: Int) -> Bool {
  squads.head_count(players, club) <= 18
    and squads.head_count(players, club) - squads.keeper_count(players, club) <= 17
}

spec fn stays_or_leaves(was: Player, now: Player) -> Bool {
  now.club is none or (now.club == was.club and not now.has_moved)
}

spec fn stays_if_ours(was: Player, now: Player) -> Bool {
  was.club != our_club or was.age >= 35 or now.club == our_club
}

spec fn is_aged(was: Player, now: Player) -> Bool {
  now.role == was.role
    and now.absence == was.absence
    and stays_or_leaves(was, now)
    and stays_if_ours(was, now)
}

proof fn aging_leaves_room(before: [Player], after: [Player], club: Int) {
  require after.size == before.size, every at, was in before { is_aged(was, after[at]) }
  claim squads.head_count(after, club) <= squads.head_count(before, club)
  claim squads.head_count(after, club) - squads.keeper_count(after, club)
    <= squads.head_count(before, club) - squads.keeper_count(before, club)

  if before.size > 0 {
    aging_leaves_room(before[..before.size - 1], after[..before.size - 1], club)
  }
}

fn age_players(edit players: List<Player>, edit rng: Rng) -> List<SummerNews> {
  claim players.size == old players.size
  claim every at, was in old players { is_aged(was, players[at]) }

  var news = List<SummerNews>()
  for at, edit player in players {
    club = player.club else continue
    if grow_older(edit player, edit rng) is some(change) {
      news.push(SummerNews { player: PlayerId(at), club, change })
    }
  }

  news
}

fn grow_older(edit player: Player, edit rng: Rng) -> Change? {
  if player.is_in_last_season() {
    player.club = none
    return :retired
  }

  player.age += 1
  player.has_moved = false
  if not rng.chance(change_chance) { return none }
  if player.age <= oldest_to_improve {
    player.talent = try Talent.of(player.talent + 1)
    return :improved
  }

  if player.age < youngest_to_decline { return none }
  player.talent = try Talent.of(player.talent - 1)
  :declined
}

fn promote_youth(edit players: List<Player>, club: ClubId, edit rng: Rng) -> List<PlayerId> {
  proved require has_room_for_a_keeper(players, club) and squads.are_all_fit(players)
  claim squads.is_legal(players, club) and squads.are_all_fit(players)
  claim squads.spares_others(old players, players, club)
  claim (old players).is_prefix_of(players)

  var promoted = List<PlayerId>()
  loop {
    invariant has_room_for_a_keeper(players, club) and squads.are_all_fit(players)

    has_keeper = squads.count_in_role(players, club, :keeper) > 0
    if has_keeper and squads.size(players, club) >= usual_squad_size { return promoted }
    scarcest = Role.all.min_by(
      role => squads.count_in_role(players, club, role) - usual_count(role)
    ) else panic("there are four roles")
    role = if has_keeper { scarcest } else { :keeper }
    promoted.push(recruit(edit players, club, role, rng.between(2, 5), youth_age, edit rng))
  }
}

// A rival lets its least valuable outfield reserves go, which leaves it room to buy.
fn release_reserves(edit players: List<Player>, club: ClubId, lineup: Lineup) {
  proved require squads.is_legal(players, club) and squads.are_all_fit(players)
  claim squads.is_legal(players, club) and squads.are_all_fit(players)
  claim squads.spares_others(old players, players, club)
  claim every at, was in old players { players[at] == was or players[at].club is none }

  reserves = squads.members(players, club)
    .filter(id => not lineup.players.has(id) and players[Int(id)].role != :keeper)
    .sorted_by(id => players[Int(id)].value())
  for id in reserves {
    invariant squads.is_legal(players, club) and squads.are_all_fit(players)
    invariant squads.spares_others(old players, players, club)
    invariant every each in reserves {
      Int(each) < players.size
        and players[Int(each)].role != :keeper
        and (players[Int(each)].club == club or players[Int(each)].club is none)
    }

    if squads.size(players, club) <= usual_squad_size { return }
    players[Int(id)].club = none
  }
}
