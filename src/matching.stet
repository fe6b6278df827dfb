// Finds the old warnings among the current ones, wherever they have moved.
import ./anchors { Anchor, anchors_of, are_anchors }
import ./clues { closeness, Clue, shares, strongest_clue, Trace, trace_of }
import ./entry { Entry }
import ./excusing {
  comes_last, excuses_fairly, is_heard_from, is_move, is_only_retired, is_pinned, may_excuse,
  may_meet,
}
import ./names { Name }
import ./pairing { Pairing, positions, unpaired }
import ./shelf { Shelf }
import ./spot_pairing { pair_at_spots }
import ./survey { Sighting, Survey }

// Within a file, a warning may move anywhere. In another file it needs the same code above it or
// below it, or else fixing one `int i;` would excuse adding another anywhere in the codebase.
pub spec fn may_have_moved(was: Trace, now: Trace) -> Bool {
  was.signature == now.signature
    and was.anchor.may_move()
    and not (was.is_only_retired and now.is_only_established)
    and (was.file == now.file or was.above == now.above or was.below == now.below)
}

spec fn pairs_only_moves(pairing: Pairing, olds: [Trace], currents: [Trace]) -> Bool {
  pairing.old_of.size == currents.size
    and pairing.current_of.size == olds.size
    and every at in 0..currents.size {
      if pairing.old_of[at] is some(old_at) {
        old_at < olds.size
          and (may_have_moved(olds[old_at], currents[at]) or starts_at(olds[old_at].anchor, at))
      }
    }
}

spec fn starts_at(anchor: Anchor, at: Int) -> Bool {
  anchor is :pinned(some(home)) | :certain(home) and home == at
}

spec fn leaves_no_pair(clue: Clue, pairing: Pairing, olds: [Trace], currents: [Trace]) -> Bool {
  pairing.old_of.size == currents.size
    and pairing.current_of.size == olds.size
    and every at in 0..currents.size {
      every old_at in 0..olds.size {
        if pairing.old_of[at] is none and pairing.current_of[old_at] is none {
          not shares(clue, olds[old_at], currents[at])
        }
      }
    }
}

pub fn pair_up(renamed: [Entry], survey: Survey, built_base: [Name]) -> Pairing {
  claim excuses_fairly(result, renamed, Map(), survey, built_base)
  claim result.old_of.size == survey.sightings.size and result.current_of.size == renamed.size
  claim every old_at, was in renamed {
    every at, now in survey.sightings {
      if result.current_of.get(old_at) is some(none)
          and result.old_of.get(at) is some(none)
          and is_heard_from(was, survey) {
        not is_move(was.warning, Map(), now.warning)
      }
    }
  }

  anchors = anchors_of(renamed, survey)
  var pairing = pair_all_but_last(renamed, anchors, survey, built_base)
  spec earlier = pairing
  excuse_at_pins(edit pairing, renamed, anchors, survey)
  proof meeting_last_is_fair(pairing, earlier, renamed, survey, built_base)
  prove every was in renamed {
    if is_heard_from(was, survey) {
      not is_pinned(was, survey) and not is_only_retired(was, survey)
    }
  } by {
    prove if is_heard_from(was, survey) {
      was.platforms.is_empty() or survey.lists(was.platforms[0])
    }
  }

  pairing
}

spec fn matches_all_but_last(
  pairing: Pairing,
  renamed: [Entry],
  survey: Survey,
  built_base: [Name],
) -> Bool {
  pairing.old_of.size == survey.sightings.size
    and pairing.current_of.size == renamed.size
    and every at, now in survey.sightings {
      if pairing.old_of[at] is some(old_at) {
        may_excuse(renamed[old_at], Map(), now, survey, built_base)
          and not comes_last(renamed[old_at], survey)
      } else {
        every old_at, was in renamed {
          pairing.current_of[old_at] is not none
            or is_pinned(was, survey)
            or not may_excuse(was, Map(), now, survey, built_base)
        }
      }
    }
}

fn pair_all_but_last(
  renamed: [Entry],
  anchors: [Anchor],
  survey: Survey,
  built_base: [Name],
) -> Pairing {
  proved require are_anchors(anchors, renamed, survey)
  claim matches_all_but_last(result, renamed, survey, built_base)

  olds = List.filled_by(renamed.size, at => old_trace(renamed[at], anchors[at], survey))
  var currents = survey.sightings.map(sighting => current_trace(sighting, built_base))
  lend_lines(edit currents, renamed, anchors, survey)
  prove every at, entry in renamed {
    every i, sighting in survey.sightings {
      may_have_moved(olds[at], currents[i])
        == (anchors[at].may_move() and may_excuse(entry, Map(), sighting, survey, built_base))
    }
  }

  prove every at, entry in renamed {
    every i, sighting in survey.sightings {
      if starts_at(anchors[at], i) { may_excuse(entry, Map(), sighting, survey, built_base) }
    }
  }

  prove every at, was in renamed {
    if comes_last(was, survey) { anchors[at] is :pinned(none) }
  }

  pair(olds, currents)
}

proof fn meeting_last_is_fair(
  pairing: Pairing,
  earlier: Pairing,
  renamed: [Entry],
  survey: Survey,
  built_base: [Name],
) {
  require matches_all_but_last(earlier, renamed, survey, built_base)
  require adds_meetings(pairing, earlier, renamed, survey)
  claim excuses_fairly(pairing, renamed, Map(), survey, built_base)

  prove every was in renamed { was.after_renames(Map()) == was }
}

// Nobody reports a warning that only retired platforms gave, so its absence is no sign that it
// moved.
fn old_trace(entry: Entry, anchor: Anchor, survey: Survey) -> Trace {
  is_listed = entry.platforms.any(each => survey.lists(each))
  Trace {
    ..trace_of(entry.warning),
    is_only_retired: entry.platforms.size > 0 and not is_listed,
    anchor,
  }
}

// But a platform that didn't build the base may be their successor, and give any warning. If only
// such platforms give a copy, it mustn't win a tie, or the contributor would be shown its original.
fn current_trace(sighting: Sighting, built_base: [Name]) -> Trace {
  Sighting { warning, platforms, ordinal: _ } = sighting
  Trace {
    ..trace_of(warning),
    is_only_established: platforms.all(each => built_base.has(each)),
    loses_ties: platforms.all(each => not built_base.has(each)),
  }
}

pub fn pair(olds: [Trace], currents: [Trace]) -> Pairing {
  claim pairs_only_moves(result, olds, currents)

  // No warning is called new while one that it may have moved from is called fixed.
  claim every at in 0..currents.size {
    every old_at in 0..olds.size {
      if result.old_of[at] is none and result.current_of[old_at] is none {
        not may_have_moved(olds[old_at], currents[at])
      }
    }
  }

  // Nor is one that's at a pinned warning's spot.
  claim every was in olds {
    if was.anchor is :pinned(some(at)) { result.old_of.get(at) is some(some(_)) }
  }

  claim uses_certain(result, olds)

  var pairing = Pairing(olds.size, currents.size)
  for old_at, was in olds {
    invariant pairs_only_moves(pairing, olds, currents) and uses_certain(pairing, olds[..old_at])
    invariant every done in olds[..old_at] {
      if done.anchor is :pinned(some(at)) { pairing.old_of.get(at) is some(some(_)) }
    }

    if was.anchor is :pinned(some(at)) | :certain(at) {
      if pairing.old_of[at] is not none { panic("no two warnings have the same home") }
      pairing.link(at, old_at)
    }
  }

  pair_leftovers(olds, currents, edit pairing)
  if send_home(olds, currents, edit pairing) { pair_leftovers(olds, currents, edit pairing) }
  untangle(olds, currents, edit pairing)
  prefer_closer_to_pinned(olds, currents, edit pairing)
  pairing
}

spec fn uses_certain(pairing: Pairing, olds: [Trace]) -> Bool {
  every old_at, was in olds {
    if was.anchor is :certain(_) { pairing.current_of.get(old_at) is some(some(_)) }
  }
}

fn pair_leftovers(olds: [Trace], currents: [Trace], edit pairing: Pairing) {
  proved require pairs_only_moves(pairing, olds, currents)
  claim pairs_only_moves(pairing, olds, currents) and pairing.extends(old pairing)
  claim every clue: Clue { leaves_no_pair(clue, pairing, olds, currents) }

  for done, clue in Clue.all {
    invariant every tried: Clue {
      if Int(tried) < done { leaves_no_pair(tried, pairing, olds, currents) }
    }

    pair_by(clue, olds, currents, edit pairing)
  }
}

// Gives each leftover old warning its home, and then does the same for the one that this frees.
// Returns whether it changed anything.
fn send_home(olds: [Trace], currents: [Trace], edit pairing: Pairing) -> Bool {
  proved require pairs_only_moves(pairing, olds, currents), uses_certain(pairing, olds)
  claim pairs_only_moves(pairing, olds, currents) and uses_certain(pairing, olds)
  claim still_excuses(pairing, old pairing) and (result or pairing == old pairing)

  var leftovers = unpaired(pairing.current_of), has_changed = false
  while leftovers.pop() is some(old_at) {
    invariant still_excuses(pairing, old pairing) and (has_changed or pairing == old pairing)

    anchor = olds[old_at].anchor
    :likely(at) | :doubtful(at) = anchor else continue
    if olds[old_at].signature != currents[at].signature { continue }
    if pairing.old_of[at] is some(freed) {
      if not olds[freed].anchor.may_move() { panic("no two warnings have the same home") }
      if anchor is :doubtful(_)
          and strongest_clue(olds[freed], currents[at]) is some(:file_and_both | :both_sides) {
        continue
      }

      leftovers.push(freed)
    }

    trade(at, old_at, olds, currents, edit pairing)
    has_changed = true
  }

  has_changed
}

// A warning may have moved onto the spot of a pinned copy, whose line is out of date. It mustn't be
// called fixed for that.
fn prefer_closer_to_pinned(olds: [Trace], currents: [Trace], edit pairing: Pairing) {
  proved require pairs_only_moves(pairing, olds, currents)
  claim pairs_only_moves(pairing, olds, currents)
  claim frees_only_pinned(pairing, old pairing, olds)

  met = positions(
    pairing.old_of,
    partner => partner is some(at) and olds[at].anchor is :pinned(some(_)),
  )
  if met.is_empty() { return }

  free = unpaired(pairing.current_of)
  var shelves = Clue.all.map(clue => Shelf(clue, olds, free, currents, met))
  for old_at, pinned in olds {
    if pinned.anchor is not :pinned(some(_)) { continue }
    at = pairing.current_of[old_at] else continue
    rival = closest_old(edit shelves, at, pairing.current_of) else continue
    now = currents[at]

    // Two messages at one spot may differ in their folders, and so in their signatures.
    if strongest_clue(pinned, now) is none or closeness(olds[rival], now) > closeness(pinned, now) {
      trade(at, rival, olds, currents, edit pairing)
    }
  }
}

spec fn still_excuses(pairing: Pairing, earlier: Pairing) -> Bool {
  every at, partner in pairing.old_of {
    if partner is none { earlier.old_of.get(at) is some(none) }
  }
}

spec fn frees_only_pinned(pairing: Pairing, earlier: Pairing, olds: [Trace]) -> Bool {
  still_excuses(pairing, earlier) and every at, was in olds {
    if was.anchor is not :pinned(_) and pairing.current_of.get(at) is some(none) {
      earlier.current_of.get(at) is some(none)
    }
  }
}

// The searches that lead to a trade aren't proved, so this checks each one.
fn trade(at: Size, old_at: Size, olds: [Trace], currents: [Trace], edit pairing: Pairing) {
  was = olds[old_at]
  if not was.anchor.may_move() or strongest_clue(was, currents[at]) is none {
    panic("each trade is a move")
  }

  pairing.link(at, old_at)
}

// Pairs up the leftover warnings that share this clue, the closest pairs first.
fn pair_by(clue: Clue, olds: [Trace], currents: [Trace], edit pairing: Pairing) {
  proved require pairs_only_moves(pairing, olds, currents)
  claim pairs_only_moves(pairing, olds, currents) and pairing.extends(old pairing)
  claim leaves_no_pair(clue, pairing, olds, currents)

  waiting = unpaired(pairing.old_of).sorted_by(at => currents[at].loses_ties)
  var shelf = Shelf(clue, olds, unpaired(pairing.current_of), currents, waiting)
  for start in 0..currents.size {
    invariant pairs_only_moves(pairing, olds, currents) and pairing.extends(old pairing)

    while pairing.old_of[start] is none {
      invariant pairs_only_moves(pairing, olds, currents) and pairing.extends(old pairing)
      invariant is_still_to_come(start, shelf, clue, pairing, olds, currents)

      (current_at, old_at) = closest_pair(start, edit shelf, pairing) else break
      pairing.link(current_at, old_at)
    }
  }
}

// Each pair that could still be made is on the shelf, for a current warning from `start` on.
spec fn is_still_to_come(
  start: Int,
  shelf: Shelf,
  clue: Clue,
  pairing: Pairing,
  olds: [Trace],
  currents: [Trace],
) -> Bool {
  pairing.old_of.size == currents.size
    and pairing.current_of.size == olds.size
    and every at in 0..currents.size {
      every old_at in 0..olds.size {
        if pairing.old_of[at] is none
            and pairing.current_of[old_at] is none
            and shares(clue, olds[old_at], currents[at]) {
          at >= start and shelf.offers(at, old_at)
        }
      }
    }
}

// Finds a current and an old warning that are each other's closest, by going from a warning to its
// closest, and on to that one's. Each step finds a better pair, so it can't go round in a circle.
// Returns none if there's no old warning for `start`.
fn closest_pair(start: Size, edit shelf: Shelf, pairing: Pairing) -> (Size, Size)? {
  claim shelf.keeps(old shelf, pairing.current_of)
  claim if result is some((at, old_at)) {
    shelf.groups(at, old_at) and (at == start or pairing.old_of.get(at) is some(none))
  }

  claim every old_at, partner in pairing.current_of {
    if partner is none and (old shelf).offers(start, old_at) { result is not none }
  }

  var current_at = start, old_at = try shelf.closest_old(start, pairing.current_of)
  while shelf.closest_current(old_at, pairing.old_of) is some(rival) and rival != current_at {
    current_at = rival
    old_at = shelf.closest_old(rival, pairing.current_of) else panic("a free one led to it")
  }

  (current_at, old_at)
}

// An early choice may have taken the only old warning that another could have come from. This looks
// for chains of trades that excuse one more warning each, which are a bipartite matching's
// augmenting paths. Once there are none, no pairing excuses more.
fn untangle(olds: [Trace], currents: [Trace], edit pairing: Pairing) {
  proved require pairs_only_moves(pairing, olds, currents)
  claim pairs_only_moves(pairing, olds, currents) and pairing.extends(old pairing)

  // A chain goes from an unexcused warning to a free one, and never leaves their signature.
  free = Set.of(unpaired(pairing.current_of).map(at => olds[at].signature[..]))
  unexcused = Set.of(unpaired(pairing.old_of).map(at => currents[at].signature[..]))
  tangled = free.intersection(unexcused)
  if tangled.is_empty() { return }

  old_ats = positions(olds, was => tangled.has(was.signature)).reversed()
  current_ats = positions(currents, now => tangled.has(now.signature))
  shelves = Clue.all.map(clue => Shelf(clue, olds, old_ats, currents, current_ats))
  var ends = copy shelves
  loop {
    var search = ChainSearch(shelves, pairing), found = false
    while search.next_chain(edit ends, pairing) is some((chain, free_at)) {
      pass_down(chain, free_at, olds, currents, edit ends, edit pairing)
      found = true
    }

    if not found { return }
  }
}

// With a shelf for each clue, these go by the strongest clue that any warning shares.
fn closest_old(edit shelves: [Shelf], current_at: Size, taken_by: [Size?]) -> Size? {
  for edit shelf in shelves {
    if shelf.closest_old(current_at, taken_by) is some(old_at) { return old_at }
  }

  none
}

fn closest_current(edit shelves: [Shelf], old_at: Size, taken_by: [Size?]) -> Size? {
  for edit shelf in shelves {
    if shelf.closest_current(old_at, taken_by) is some(current_at) { return current_at }
  }

  none
}

// One round of searches, which reaches each old warning at most once. There's a search from each
// unexcused warning, and they take turns. If one ran to its end it could use up the warnings that
// the others need, and there would be a round for nearly every chain.
type ChainSearch {
  shelves: List<Shelf>,
  reached_by: List<Size?>,
  turns: Deque<Turn>,
  finished: Set<Size>,  // The starts of the searches that have found a chain.
}

// The search from the current warning `start` goes on from `last`.
type Turn { start: Size, last: Size }

fn ChainSearch.new(take shelves: List<Shelf>, pairing: Pairing) -> ChainSearch {
  from shelves

  var turns = Deque<Turn>()
  for start in unpaired(pairing.old_of) { turns.push_back(Turn { start, last: start }) }
  ChainSearch {
    shelves,
    reached_by: List.filled(pairing.current_of.size, none),
    turns,
    finished: Set(),
  }
}

// Each warning in the chain could use the old one that the next one has, and the last could use the
// free one that is returned with it.
fn ChainSearch.next_chain(edit self, edit ends: [Shelf], pairing: Pairing) -> (List<Size>, Size)? {
  while @turns.pop_front() is some(Turn { start, last }) {
    if @finished.has(start) or pairing.old_of[start] is not none { continue }
    if closest_old(edit ends, last, pairing.current_of) is some(free_at) {
      @reached_by[free_at] = last
      @finished.add(start)
      return (@chain_to(last, pairing), free_at)
    }

    old_at = closest_old(edit @shelves, last, @reached_by) else continue
    @reached_by[old_at] = last
    holder = pairing.current_of[old_at] else panic("a free one would have ended the chain")
    @turns.push_back(Turn { start, last: holder })
    @turns.push_back(Turn { start, last })
  }

  none
}

fn ChainSearch.chain_to(self, last: Size, pairing: Pairing) -> List<Size> {
  var chain: List<Size> = [last], current_at = last
  while pairing.old_of[current_at] is some(old_at) {
    current_at = @reached_by[old_at] else panic("the search came this way")
    chain.push(current_at)
  }

  chain.reversed()
}

// Gives the chain's last warning a free old one, and each of the others the one that this frees.
// If an unexcused warning is closer to the one on offer, it gets that instead, and the rest of the
// chain isn't needed.
fn pass_down(
  chain: [Size],
  free_at: Size,
  olds: [Trace],
  currents: [Trace],
  edit ends: [Shelf],
  edit pairing: Pairing,
) {
  proved require pairs_only_moves(pairing, olds, currents)
  require free_at < olds.size, pairing.current_of[free_at] is none
  claim pairs_only_moves(pairing, olds, currents) and pairing.extends(old pairing)

  var offered = free_at
  for current_at in reverse chain {
    // The only old warning that has lost its partner is the one on offer.
    invariant every at in 0..olds.size {
      if pairing.current_of[at] is none { at == offered or (old pairing).current_of[at] is none }
    }

    was = olds[offered]
    var taker = current_at
    if closest_current(edit ends, offered, pairing.old_of) is some(rival)
        and closeness(was, currents[rival]) > closeness(was, currents[current_at]) {
      taker = rival
    }

    freed = pairing.old_of[taker]
    trade(taker, offered, olds, currents, edit pairing)
    offered = freed else return
  }

  panic("a chain starts with a warning that has no old one")
}

// Only an unchanged platform may have sent the lines that tell a warning from its copy. These are
// lent to the current warning at the same spot, just to choose among moves.
pub fn lend_lines(edit currents: [Trace], accepted: [Entry], anchors: [Anchor], survey: Survey) {
  claim every at, now in currents {
    now == (Trace {
      ..(old currents)[at],
      lines_above: now.lines_above,
      lines_below: now.lines_below,
    })
  }

  for old_at, was in accepted {
    if not was.is_from_unchanged(survey) { continue }
    at = anchors[old_at].home() else continue
    var joined = copy survey.sightings[at].warning
    joined.widen(was.warning)
    currents[at].lines_above = joined.lines_above()
    currents[at].lines_below = joined.lines_below()
  }
}

// Once all else is matched, the pinned warnings that are left excuse any new ones at their spots.
pub fn excuse_at_pins(edit pairing: Pairing, accepted: [Entry], anchors: [Anchor], survey: Survey) {
  proved require are_anchors(anchors, accepted, survey)
  claim adds_meetings(pairing, old pairing, accepted, survey)

  sightings = survey.sightings
  pinned = unpaired(pairing.current_of).filter(at => anchors[at] is :pinned(_))
  new = unpaired(pairing.old_of)
  prove every at, was in accepted {
    if is_pinned(was, survey) and pairing.current_of.get(at) is some(none) { pinned.has(at) }
  }

  prove every at in pinned { at < accepted.size and is_pinned(accepted[at], survey) }
  pair_at_spots(edit pairing, :spot_and_above, accepted, pinned, sightings, new)
  pair_at_spots(edit pairing, :spot_and_below, accepted, pinned, sightings, new)

  bare = new.filter(at => not sightings[at].warning.has_lines())
  pair_at_spots(edit pairing, :spot_only, accepted, pinned, sightings, bare)

  lenient =
    pinned.filter(at => not accepted[at].warning.has_lines() or accepted[at].is_from_built(survey))
  pair_at_spots(edit pairing, :spot_only, accepted, lenient, sightings, new)
}

// Each added pair is of a pinned warning and one that it may meet, and no such pair is left to add.
pub spec fn adds_meetings(
  pairing: Pairing,
  earlier: Pairing,
  accepted: [Entry],
  survey: Survey,
) -> Bool {
  pairing.extends(earlier)
    and pairing.current_of.size == accepted.size
    and pairing.old_of.size == survey.sightings.size
    and every at, now in survey.sightings {
      if pairing.old_of[at] is some(old_at) {
        earlier.old_of[at] == old_at
          or (earlier.old_of[at] is none
            and is_pinned(accepted[old_at], survey)
            and may_meet(accepted[old_at], now.warning, survey))
      } else {
        every old_at, was in accepted {
          if pairing.current_of[old_at] is none and is_pinned(was, survey) {
            not may_meet(was, now.warning, survey)
          }
        }
      }
    }
}
