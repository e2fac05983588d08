// What happens between seasons: everyone gets a year older, and the oldest make way for the young.
part of world

const oldest_to_improve = 23
const youngest_to_decline = 32
const change_chance = 0.4
const youth_age = 17

// The youth team fills a squad up to this size, with whichever role is furthest below its share.
const usual_squad_size = 16

table usual_count(role: Role) -> Size {
  :keeper     => 2
  :defender   => 5
  :midfielder => 5
  :forward    => 4
}

pub type Change = retired | improved | declined | promoted

pub data SummerNews { player: PlayerId, club: ClubId, change: Change }

pub fn World.pass_summer(edit self, draw: Draw) -> List<SummerNews> {
  require @season.is_over()

  @end_absences()
  var news = @age_players()
  for club in 0..club_count {
    for player in @promote_youth(club) { news.push(SummerNews { player, club, change: :promoted }) }
    if club != our_club { @release_reserves(club) }
    @mend_plans(club)
  }

  @season = Season(draw)
  news
}

fn World.age_players(edit self) -> List<SummerNews> {
  var rng = @dice(), news = List<SummerNews>()
  for at, edit player in @players {
    club = player.club else continue
    if grow_older(edit player, edit rng) is some(change) {
      news.push(SummerNews { player: PlayerId(at), club, change })
    }
  }

  news
}

fn grow_older(edit player: Player, edit rng: Rng) -> Change? {
  if player.is_in_last_season() {
    player.club = none
    return :retired
  }

  player.age += 1
  player.has_moved = false
  if not rng.chance(change_chance) { return none }
  if player.age <= oldest_to_improve {
    player.talent = try Talent.of(player.talent + 1)
    return :improved
  }

  if player.age < youngest_to_decline { return none }
  player.talent = try Talent.of(player.talent - 1)
  :declined
}

pub fn World.count_in_role(self, club: ClubId, role: Role) -> Size {
  @players.count(player => player.club == club and player.role == role)
}

fn World.promote_youth(edit self, club: ClubId) -> List<PlayerId> {
  var rng = @dice(), promoted = List<PlayerId>()
  loop {
    has_keeper = @count_in_role(club, :keeper) > 0
    if has_keeper and @squad_size(club) >= usual_squad_size { return promoted }
    scarcest = Role.all.min_by(role => @count_in_role(club, role) - usual_count(role))
      else panic("there are four roles")
    role = if has_keeper { scarcest } else { :keeper }
    promoted.push(recruit(edit @players, club, role, rng.between(2, 5), youth_age, edit rng))
  }
}

// A rival lets its least valuable outfield reserves go, which leaves it room to buy.
fn World.release_reserves(edit self, club: ClubId) {
  reserves = @squad(club)
    .filter(id => not @clubs[club].lineup.players.has(id) and @player(id).role != :keeper)
    .sorted_by(id => @player(id).value())
  for id in reserves {
    if @squad_size(club) <= usual_squad_size { return }
    @players[Int(id)].club = none
  }
}

// Takes those who have left the club out of its lineup and its training plan.
fn World.mend_plans(edit self, club: ClubId) {
  squad = @squad(club)
  lineup = @knowledge().fill_gaps(@clubs[club].lineup, squad)
  training = @clubs[club].training.filter(pair => squad.has(pair.low) and squad.has(pair.high))
  @clubs[club].lineup = lineup
  @clubs[club].training = training
}
