// Plays the fixtures, and enters their results and passes. The play itself is in engine.stet.
part of world

// Plays the next match between the teams that its clubs have named. `sheets` is indexed by ClubId.
pub fn World.play_fixture(edit self, sheets: [Lineup]) {
  require not @season.is_over()
  proved require sheets.size == club_count
  proved require every club, sheet in sheets {
    every id in sheet.players { @can_play_for(id, club) }
  }

  claim @season.matches.size == old @season.matches.size + 1
  claim @season.matches[..@season.matches.size - 1] == old @season.matches
  claim @season.matches.last() is some(played)
    and (every id in played.record.home.players { @can_play_for(id, played.fixture.home) })
    and (every id in played.record.away.players { @can_play_for(id, played.fixture.away) })
  claim @season.matches.last() is some(played)
    and played.record.follows(@plan_for(played.fixture, sheets[our_club]))

  // Each pair gains exactly the passes that the match's record shows between them.
  claim @season.matches.last() is some(played) and every pair: Pair {
    @understanding.bond(pair).sessions == (old @understanding).bond(pair).sessions
      and @understanding.bond(pair).passes
        == (old @understanding).bond(pair).passes + played.record.passes_between(pair)
  }

  // So a pair that wasn't on the pitch together gains nothing.
  claim @season.matches.last() is some(played) and every pair: Pair {
    played.record.had_together(pair) or @understanding.bond(pair) == (old @understanding).bond(pair)
  }

  fixture = @season.next_fixture()
  var rng = @dice()
  plan = @plan_for(fixture, sheets[our_club])
  record =
    engine.play_match(@knowledge(), sheets[fixture.home], sheets[fixture.away], plan, edit rng)
  @understanding.add_passes(record.passes())
  @season.enter(record)
}

// Plays the matches of one week.
pub fn World.play_round(edit self, sheets: [Lineup]) {
  require not @season.is_over()
  proved require @season.matches.size % matches_per_week == 0 and sheets.size == club_count
  proved require every club, sheet in sheets {
    every id in sheet.players { @can_play_for(id, club) }
  }

  spec start = (old @season).matches.size
  claim @season.matches.size == start + matches_per_week
  claim (old @season.matches).is_prefix_of(@season.matches)
  claim every played in @season.matches[start..] {
    played.record.home == sheets[played.fixture.home]
      and played.record.away == sheets[played.fixture.away]
  }

  claim every played in @season.matches[start..] {
    played.record.follows(@plan_for(played.fixture, sheets[our_club]))
  }

  claim every club in 0..club_count {
    @season.matches[start..].count(
      played => played.fixture.home == club or played.fixture.away == club
    ) == 1
  } by {
    each_week_has_every_club(@season, start, club)
  }

  claim every pair: Pair {
    was = (old @understanding).bond(pair)
    @understanding.bond(pair).sessions == was.sessions
      and @understanding.bond(pair).passes
        == was.passes + @season.matches[start..].sum(played => played.record.passes_between(pair))
  }

  claim every pair: Pair {
    @understanding.bond(pair).passes == (old @understanding).bond(pair).passes
      or any played in @season.matches[start..] { played.record.had_together(pair) }
  }

  for done in 0..matches_per_week {
    invariant @season.matches.size == start + done
      and (old @season.matches).is_prefix_of(@season.matches)
    invariant every pair: Pair {
      was = (old @understanding).bond(pair)
      @understanding.bond(pair).sessions == was.sessions
        and @understanding.bond(pair).passes
          == was.passes + @season.matches[start..].sum(played => played.record.passes_between(pair))
    }

    invariant every pair: Pair {
      @understanding.bond(pair).passes == (old @understanding).bond(pair).passes
        or any played in @season.matches[start..] { played.record.had_together(pair) }
    }

    @play_fixture(sheets)
  }
}
