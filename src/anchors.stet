// Decides whether each accepted warning is still at its spot. That's in doubt when some of its
// platforms don't report it. They may be the ones that sent its surrounding lines, and without
// those it can look more like another warning than like itself.
import ./entry { Entry }
import ./excusing { gives, is_pinned }
import ./names { Name }
import ./pairing { Pairing, positions }
import ./spot_pairing { pair_at_spots }
import ./survey { Sighting, Survey }
import ./warning { Warning }

// How firmly an accepted warning is tied to its spot, from the weakest to the strongest. A case's
// value is the warning's *home*: the position of a current one at that spot, which no other has.
pub type Anchor =
  | loose           // It has no home.
  | unlikely(Size)  // It has no more right to its home than any other warning has.
  | doubtful(Size)  // As `likely`, unless that match has the same nearest lines on both sides.
  | likely(Size)    // If it's left over, it takes its home back from a closer match.
  | certain(Size)   // It hasn't moved, and keeps its home.
  | pinned(Size?)   // It may not move, and gives up any home to a closer match that's left over.

pub fn Anchor.may_move(self) -> Bool { self is not :certain(_) | :pinned(_) }

pub fn Anchor.home(self) -> Size? {
  match self {
    :loose => none
    :unlikely(at) | :doubtful(at) | :likely(at) | :certain(at) => at
    :pinned(home) => home
  }
}

pub spec fn are_anchors(anchors: [Anchor], accepted: [Entry], survey: Survey) -> Bool {
  anchors.size == accepted.size
    and every at, was in accepted { is_anchor_of(anchors[at], was, survey) }
}

spec fn is_anchor_of(anchor: Anchor, was: Entry, survey: Survey) -> Bool {
  (anchor is :pinned(_)) == is_pinned(was, survey)
    and is_home_of(anchor.home(), was, survey)
    and if anchor is :certain(at) {
      any platform in was.platforms { survey.unchanged.has(platform) }
        and at < survey.sightings.size
        and survey.sightings[at].warning.signature() == was.warning.signature()
    }
}

spec fn is_home_of(home: Size?, was: Entry, survey: Survey) -> Bool {
  if home is some(at) {
    at < survey.sightings.size
      and survey.sightings[at].warning.spot() == was.warning.spot()
      and any platform in was.platforms { survey.built.has(platform) }
  }
}

// The accepted warnings have already followed the change's renames.
pub fn anchors_of(accepted: [Entry], survey: Survey) -> List<Anchor> {
  claim are_anchors(result, accepted, survey)

  is_full_build = survey.unchanged.is_empty()
  if is_full_build and not has_line_with_fewer_platforms(accepted, survey.sightings) {
    return List.filled(accepted.size, :loose)
  }

  homes = pair_with_homes(accepted, survey)
  givers = if is_full_build {
    Map<Text, List<Name>>()
  } else {
    givers_by_signature(survey.sightings)
  }

  var anchors = List<Anchor>()
  for old_at, was in accepted {
    invariant are_anchors(anchors, accepted[..old_at], survey)

    home = homes.current_of[old_at]
    if home is some(at) and has_only_lost_lines(was, survey.sightings[at], survey) {
      anchors.push(:certain(at))
    } else if was.is_from_unchanged(survey) and not has_like_in_own_report(was, givers) {
      anchors.push(:pinned(home))
    } else if home is some(at) {
      anchors.push(weigh_home(was, at, survey))
    } else {
      anchors.push(:loose)
    }
  }

  anchors
}

// A full build needs homes only if some warning has lost a platform, and this test is much quicker
// than finding them.
fn has_line_with_fewer_platforms(accepted: [Entry], sightings: [Sighting]) -> Bool {
  var most = Map<(Str, Int), Size>()
  for was in accepted {
    edit count = most.get_or_insert((was.warning.file[..], was.warning.line), 0)
    count = max(count, was.platforms.size)
  }

  sightings.any(now => {
    most.get((now.warning.file[..], now.warning.line)) is some(count) and now.platforms.size < count
  })
}

// Only a warning that a platform which built the change gave can have a home. At each spot, those
// that an unchanged platform gave choose first, and those with the most platforms go together.
fn pair_with_homes(accepted: [Entry], survey: Survey) -> Pairing {
  claim result.current_of.size == accepted.size
  claim every old_at, was in accepted { is_home_of(result.current_of[old_at], was, survey) }

  sightings = survey.sightings
  old_ats = positions(accepted, was => was.is_from_built(survey))
    .sorted_by(at => (not accepted[at].is_from_unchanged(survey), -accepted[at].platforms.size))
  prove every at in old_ats { at < accepted.size and accepted[at].is_from_built(survey) }
  current_ats = positions(sightings, _ => true).sorted_by(at => -sightings[at].platforms.size)
  var homes = Pairing(accepted.size, sightings.size)
  pair_at_spots(edit homes, :spot_only, accepted, old_ats, sightings, current_ats)
  homes
}

// One of the warning's own platforms reports one with its message and source, in any file.
fn has_like_in_own_report(was: Entry, givers: Map<Text, List<Name>>) -> Bool {
  givers.get(was.warning.signature()) is some(alike)
    and was.platforms.any(platform => alike.has(platform))
}

fn givers_by_signature(sightings: [Sighting]) -> Map<Text, List<Name>> {
  claim every signature: Text, platform: Name {
    (result.get(signature) else []).has(platform) == gives(sightings, platform, signature)
  }

  var givers = Map<Text, List<Name>>()
  for now in sightings {
    edit alike = givers.get_or_insert(now.warning.signature(), [])
    alike.append(now.platforms.filter(platform => not alike.has(platform)))
  }

  givers
}

// Each of the warning's platforms is unchanged or gives it at its home, where all that's different
// is that some of the nearest lines are missing. An unchanged platform must have sent those.
fn has_only_lost_lines(was: Entry, home: Sighting, survey: Survey) -> Bool {
  was.is_from_unchanged(survey)
    and was.platforms.all(each => home.platforms.has(each) or not survey.built.has(each))
    and lacks_nearest_lines(home.warning, was.warning)
    and was.warning.signature() == home.warning.signature()
}

// Says what right a warning that may move has to its home. The more the reports explain why it no
// longer looks like itself, the better that is.
fn weigh_home(was: Entry, at: Size, survey: Survey) -> Anchor {
  claim result.may_move() and result.home() == at

  home = survey.sightings[at]
  reporting = was.platforms.count(each => home.platforms.has(each))
  if reporting == 0 { return :unlikely(at) }

  // If all of its platforms report it, then no lines can have gone with one of them.
  if reporting == was.platforms.size {
    return if was.warning.has_same_lines(home.warning) { :likely(at) } else { :unlikely(at) }
  }

  // Just some of its own platforms report it, and the others may have sent the missing lines.
  if reporting == home.platforms.size and has_no_other_lines(home.warning, was.warning) {
    return :likely(at)
  }

  // An unchanged platform still gives it there, so its lines may even have been edited.
  if not was.is_from_unchanged(survey) { return :unlikely(at) }
  if was.warning.is_among_other_code(home.warning) { :doubtful(at) } else { :likely(at) }
}

// There are two tests for missing lines, since they answer different questions.
//
// This one asks whether the matching would be misled. That goes by the nearest lines, so some of
// those have to be missing, and the further ones don't matter. They're compared as text, so a line
// that has lost just its outer end counts as missing too.
fn lacks_nearest_lines(now: Warning, was: Warning) -> Bool {
  (was.above != now.above or was.below != now.below)
    and was.above.ends_with(now.above)
    and was.below.starts_with(now.below)
}

// This one asks whether anything says that the code has changed, before a closer match is
// overruled. So all ten lines on each side count, and none has to be missing.
fn has_no_other_lines(now: Warning, was: Warning) -> Bool {
  was.lines_above().starts_with(now.lines_above())
    and was.lines_below().starts_with(now.lines_below())
}
