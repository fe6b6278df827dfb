// Finds the accepted warnings among the current ones, wherever they have moved.
//
// Steps 4 and 6 make most pairs. The others are for a warning that some of its platforms don't
// report, most often because they say `unchanged`. anchors.stet explains an anchor and a home,
// and excusing.stet says when a warning is pinned or comes last.
//
// 1. Anchor each accepted warning, which says whether it's still at its spot.
// 2. Trace both lists. A warning at an unchanged platform's spot borrows the accepted lines, since
//    that platform may be the only one to send those that tell it from a copy.
// 3. Pair each warning that can't move with its home, before any look-alike can take that.
// 4. Pair the rest, the closest pairs first, so that a copy is called new and not its original.
// 5. Let a leftover warning take its home back, since it may have lost that only for want of lines.
//    Otherwise it would be called fixed in place of a look-alike. Then repeat step 4 for any that
//    this frees.
// 6. Trade pairs wherever that excuses more, so that a warning which merely moved is never new.
// 7. Give a pinned warning's home to a closer one that's left over. The pinned one's line may be
//    out of date, and a warning that has shifted onto it mustn't be called fixed. This waits for
//    the trades, so that just as many current warnings stay excused.
// 8. Let the pinned warnings that are left excuse new ones at their own spots. Those that come last
//    are paired in no earlier step, so they never free another warning to excuse a new one.
part proofs/matching

import ./anchors { Anchor, anchors_of, are_anchors }
import ./clues { closeness, Clue, strongest_clue, Trace, trace_of }
import ./entry { Entry }
import ./excusing {
  comes_last, excuses_fairly, is_heard_from, is_move, is_only_retired, is_pinned, may_excuse,
  may_meet,
}
import ./moves {
  closest_old, may_have_moved, pair_closest, pairs_only_moves, starts_at, trade, untangle,
}
import ./names { Name }
import ./pairing { Pairing, positions, unpaired }
import ./shelf { Shelf }
import ./spot_pairing { pair_at_spots }
import ./survey { Sighting, Survey }

// The accepted warnings have already followed the change's renames.
pub fn pair_up(accepted: [Entry], survey: Survey, built_base: [Name]) -> Pairing {
  claim excuses_fairly(result, accepted, Map(), survey, built_base)
  claim result.old_of.size == survey.sightings.size and result.current_of.size == accepted.size
  claim every old_at, was in accepted {
    every at, now in survey.sightings {
      if result.current_of.get(old_at) is some(none)
          and result.old_of.get(at) is some(none)
          and is_heard_from(was, survey) {
        not is_move(was.warning, Map(), now.warning)
      }
    }
  }

  anchors = anchors_of(accepted, survey)                               // Step 1.
  var pairing = trace_and_pair(accepted, anchors, survey, built_base)  // Steps 2 to 7.
  spec earlier = pairing
  excuse_at_pinned_spots(edit pairing, accepted, anchors, survey)  // Step 8.
  proof meeting_last_is_fair(pairing, earlier, accepted, survey, built_base)
  pairing
}

fn trace_and_pair(
  accepted: [Entry],
  anchors: [Anchor],
  survey: Survey,
  built_base: [Name],
) -> Pairing {
  proved require are_anchors(anchors, accepted, survey)
  claim matches_all_but_last(result, accepted, survey, built_base)

  olds = List.filled_by(accepted.size, at => old_trace(accepted[at], anchors[at], survey))
  currents = current_traces(accepted, anchors, survey, built_base)
  prove every at, entry in accepted {
    every i, sighting in survey.sightings {
      may_have_moved(olds[at], currents[i])
        == (anchors[at].may_move() and may_excuse(entry, Map(), sighting, survey, built_base))
    }
  }

  prove every at, entry in accepted {
    every i, sighting in survey.sightings {
      if starts_at(anchors[at], i) { may_excuse(entry, Map(), sighting, survey, built_base) }
    }
  }

  pair(olds, currents)
}

fn pair(olds: [Trace], currents: [Trace]) -> Pairing {
  claim pairs_only_moves(result, olds, currents)

  // No warning is called new while one that it may have moved from is called fixed.
  claim every at in 0..currents.size {
    every old_at in 0..olds.size {
      if result.old_of[at] is none and result.current_of[old_at] is none {
        not may_have_moved(olds[old_at], currents[at])
      }
    }
  }

  // Nor is one that's at a pinned warning's spot.
  claim excuses_pinned_homes(result, olds)
  claim uses_certain(result, olds)

  var pairing = start_at_homes(olds, currents)        // Step 3.
  pair_closest(olds, currents, edit pairing)          // Step 4.
  if take_back_homes(olds, currents, edit pairing) {  // Step 5.
    pair_closest(olds, currents, edit pairing)
  }

  untangle(olds, currents, edit pairing)              // Step 6.
  give_up_pinned_homes(olds, currents, edit pairing)  // Step 7.
  pairing
}

// Step 2. Nobody reports a warning that only retired platforms gave, so its absence is no sign that
// it moved.
fn old_trace(entry: Entry, anchor: Anchor, survey: Survey) -> Trace {
  is_listed = entry.platforms.any(each => survey.lists(each))
  Trace {
    ..trace_of(entry.warning),
    is_only_retired: entry.platforms.size > 0 and not is_listed,
    anchor,
  }
}

// But a platform that didn't build the base may be their successor, and give any warning. If only
// such platforms give a copy, it mustn't win a tie, or the contributor would be shown its original.
fn current_trace(sighting: Sighting, built_base: [Name]) -> Trace {
  Sighting { warning, platforms, ordinal: _ } = sighting
  Trace {
    ..trace_of(warning),
    is_only_established: platforms.all(each => built_base.has(each)),
    loses_ties: platforms.all(each => not built_base.has(each)),
  }
}

// The borrowed lines only choose among moves, since the nearest ones stay as they were reported.
fn current_traces(
  accepted: [Entry],
  anchors: [Anchor],
  survey: Survey,
  built_base: [Name],
) -> List<Trace> {
  claim result.size == survey.sightings.size and every at, now in result {
    now == (Trace {
      ..current_trace(survey.sightings[at], built_base),
      lines_above: now.lines_above,
      lines_below: now.lines_below,
    })
  }

  var currents = survey.sightings.map(sighting => current_trace(sighting, built_base))
  for old_at, was in accepted {
    if not was.is_from_unchanged(survey) { continue }
    at = anchors[old_at].home() else continue
    var joined = copy survey.sightings[at].warning
    joined.widen(was.warning)
    currents[at].lines_above = joined.lines_above()
    currents[at].lines_below = joined.lines_below()
  }

  currents
}

// Step 3.
fn start_at_homes(olds: [Trace], currents: [Trace]) -> Pairing {
  claim pairs_only_moves(result, olds, currents)
  claim excuses_pinned_homes(result, olds) and uses_certain(result, olds)

  var pairing = Pairing(olds.size, currents.size)
  for old_at, was in olds {
    if was.anchor is :pinned(some(at)) | :certain(at) {
      if pairing.old_of[at] is not none { panic("no two warnings have the same home") }
      pairing.link(at, old_at)
    }
  }

  pairing
}

// Step 5. It goes on with each warning that this frees, and returns whether it changed anything.
fn take_back_homes(olds: [Trace], currents: [Trace], edit pairing: Pairing) -> Bool {
  proved require pairs_only_moves(pairing, olds, currents), uses_certain(pairing, olds)
  claim pairs_only_moves(pairing, olds, currents) and uses_certain(pairing, olds)
  claim still_excuses(pairing, old pairing) and (result or pairing == old pairing)

  var leftovers = unpaired(pairing.current_of), has_changed = false
  while leftovers.pop() is some(old_at) {
    invariant still_excuses(pairing, old pairing) and (has_changed or pairing == old pairing)

    anchor = olds[old_at].anchor
    :likely(at) | :doubtful(at) = anchor else continue
    if olds[old_at].signature != currents[at].signature { continue }
    if pairing.old_of[at] is some(freed) {
      if not olds[freed].anchor.may_move() { panic("no two warnings have the same home") }
      if anchor is :doubtful(_)
          and strongest_clue(olds[freed], currents[at]) is some(:file_and_both | :both_sides) {
        continue
      }

      leftovers.push(freed)
    }

    trade(at, old_at, olds, currents, edit pairing)
    has_changed = true
  }

  has_changed
}

// Step 7.
fn give_up_pinned_homes(olds: [Trace], currents: [Trace], edit pairing: Pairing) {
  proved require pairs_only_moves(pairing, olds, currents)
  claim pairs_only_moves(pairing, olds, currents)
  claim frees_only_pinned(pairing, old pairing, olds)

  homes = positions(
    pairing.old_of,
    partner => partner is some(at) and olds[at].anchor is :pinned(some(_)),
  )
  if homes.is_empty() { return }

  free = unpaired(pairing.current_of)
  var shelves = Clue.all.map(clue => Shelf(clue, olds, free, currents, homes))
  for old_at, pinned in olds {
    if pinned.anchor is not :pinned(some(_)) { continue }
    at = pairing.current_of[old_at] else continue
    rival = closest_old(edit shelves, at, pairing.current_of) else continue
    now = currents[at]

    // Two messages at one spot may differ in their folders, and so in their signatures.
    if strongest_clue(pinned, now) is none or closeness(olds[rival], now) > closeness(pinned, now) {
      trade(at, rival, olds, currents, edit pairing)
    }
  }
}

// Step 8. One that comes last may not excuse a warning that's among other code. A map can't look
// that up, so there's a pass for each way that a pair can escape it, with the best evidence first.
fn excuse_at_pinned_spots(
  edit pairing: Pairing,
  accepted: [Entry],
  anchors: [Anchor],
  survey: Survey,
) {
  proved require are_anchors(anchors, accepted, survey)
  claim adds_meetings(pairing, old pairing, accepted, survey)

  sightings = survey.sightings
  pinned = unpaired(pairing.current_of).filter(at => anchors[at] is :pinned(_))
  new = unpaired(pairing.old_of)
  prove every at, was in accepted {
    if is_pinned(was, survey) and pairing.current_of.get(at) is some(none) { pinned.has(at) }
  }

  // The nearest lines are the same above, or else below.
  pair_at_spots(edit pairing, :spot_and_above, accepted, pinned, sightings, new)
  pair_at_spots(edit pairing, :spot_and_below, accepted, pinned, sightings, new)

  // The current warning has no lines.
  bare = new.filter(at => not sightings[at].warning.has_lines())
  pair_at_spots(edit pairing, :spot_only, accepted, pinned, sightings, bare)

  // The accepted one has none, or it doesn't come last, so that its lines don't matter.
  lenient =
    pinned.filter(at => not accepted[at].warning.has_lines() or accepted[at].is_from_built(survey))
  pair_at_spots(edit pairing, :spot_only, accepted, lenient, sightings, new)
}
