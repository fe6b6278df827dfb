// Recognizes an accepted warning that's still at its spot, although some of its platforms don't
// report it. They may be the ones that sent its surrounding lines, and without those it can look
// more like another warning than like itself.
import ./clues { Home }
import ./entry { Entry }
import ./pairing { Pairing, positions }
import ./spot_pairing { pair_at_spots }
import ./survey { Sighting, Survey }

pub spec fn are_homes(homes: [Size?], accepted: [Entry], survey: Survey) -> Bool {
  homes.size == accepted.size and every old_at, was in accepted {
    if homes[old_at] is some(at) {
      at < survey.sightings.size
        and survey.sightings[at].warning.spot() == was.warning.spot()
        and any platform in was.platforms { survey.built.has(platform) }
    }
  }
}

// An accepted warning's home is the position of a current one at its own spot. No two have the same
// home, and at each spot those with the most platforms go together.
pub fn homes_of(accepted: [Entry], survey: Survey) -> List<Size?> {
  claim are_homes(result, accepted, survey)

  sightings = survey.sightings
  if survey.unchanged.is_empty() and not has_line_with_fewer_platforms(accepted, sightings) {
    return List.filled(accepted.size, none)
  }

  old_ats = positions(accepted, was => was.is_from_built(survey))
    .sorted_by(at => (not accepted[at].is_from_unchanged(survey), -accepted[at].platforms.size))
  prove every at in old_ats { at < accepted.size and accepted[at].is_from_built(survey) }
  current_ats = positions(sightings, _ => true).sorted_by(at => -sightings[at].platforms.size)
  var homes = Pairing(accepted.size, sightings.size)
  pair_at_spots(edit homes, :spot_only, accepted, old_ats, sightings, current_ats)
  homes.current_of
}

// A full build needs no homes otherwise, and this is much quicker than finding them.
fn has_line_with_fewer_platforms(accepted: [Entry], sightings: [Sighting]) -> Bool {
  var most = Map<(Str, Int), Size>()
  for was in accepted {
    edit count = most.get_or_insert((was.warning.file[..], was.warning.line), 0)
    count = max(count, was.platforms.size)
  }

  sightings.any(now => {
    most.get((now.warning.file[..], now.warning.line)) is some(count) and now.platforms.size < count
  })
}

// Each of the warning's platforms is unchanged or gives it at its home, where all that's different
// is that some of the nearest lines are missing.
pub fn lacks_unchanged_lines(was: Entry, home: Sighting, survey: Survey) -> Bool {
  (full, short) = (was.warning, home.warning)
  was.is_from_unchanged(survey)
    and was.platforms.all(each => home.platforms.has(each) or not survey.built.has(each))
    and (full.above != short.above or full.below != short.below)
    and full.above.ends_with(short.above)
    and full.below.starts_with(short.below)
    and full.signature() == short.signature()
}

// Says whether the warning may take its home back from a closer match. An unchanged platform still
// gives it there, so for that, its surrounding lines may even have been edited.
pub fn right_to_home(was: Entry, home: Size?, survey: Survey) -> Home {
  at = home else return :away
  now = survey.sightings[at]
  (full, short) = (was.warning, now.warning)
  reporting = was.platforms.count(each => now.platforms.has(each))
  if reporting == 0 { return :away }
  if reporting == was.platforms.size {
    return if full.has_lines_of(short) { :sure(at) } else { :away }
  }

  if reporting == now.platforms.size
      and full.lines_above().starts_with(short.lines_above())
      and full.lines_below().starts_with(short.lines_below()) {
    return :sure(at)
  }

  if not was.is_from_unchanged(survey) { return :away }
  if full.is_among_other_code(short) { :doubtful(at) } else { :sure(at) }
}
