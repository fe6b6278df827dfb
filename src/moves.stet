// Pairs old warnings with the current ones that they may have moved to. matching.stet says when.
import ./anchors { Anchor }
import ./clues { closeness, Clue, shares, strongest_clue, Trace }
import ./pairing { Pairing, positions, unpaired }
import ./shelf { Shelf }

// Within a file, a warning may move anywhere. In another file it needs the same code above it or
// below it, or else fixing one `int i;` would excuse adding another anywhere in the codebase.
pub spec fn may_have_moved(was: Trace, now: Trace) -> Bool {
  was.signature == now.signature
    and was.anchor.may_move()
    and not (was.is_only_retired and now.is_only_established)
    and (was.file == now.file or was.above == now.above or was.below == now.below)
}

pub spec fn pairs_only_moves(pairing: Pairing, olds: [Trace], currents: [Trace]) -> Bool {
  pairing.old_of.size == currents.size
    and pairing.current_of.size == olds.size
    and every at in 0..currents.size {
      if pairing.old_of[at] is some(old_at) {
        old_at < olds.size
          and (may_have_moved(olds[old_at], currents[at]) or starts_at(olds[old_at].anchor, at))
      }
    }
}

pub spec fn starts_at(anchor: Anchor, at: Int) -> Bool {
  anchor is :pinned(some(home)) | :certain(home) and home == at
}

pub spec fn leaves_no_pair(clue: Clue, pairing: Pairing, olds: [Trace], currents: [Trace]) -> Bool {
  pairing.old_of.size == currents.size
    and pairing.current_of.size == olds.size
    and every at in 0..currents.size {
      every old_at in 0..olds.size {
        if pairing.old_of[at] is none and pairing.current_of[old_at] is none {
          not shares(clue, olds[old_at], currents[at])
        }
      }
    }
}

// Pairs up the leftover warnings, by the strongest clue first.
pub fn pair_closest(olds: [Trace], currents: [Trace], edit pairing: Pairing) {
  proved require pairs_only_moves(pairing, olds, currents)
  claim pairs_only_moves(pairing, olds, currents) and pairing.extends(old pairing)
  claim every clue: Clue { leaves_no_pair(clue, pairing, olds, currents) }

  for done, clue in Clue.all {
    invariant every tried: Clue {
      if Int(tried) < done { leaves_no_pair(tried, pairing, olds, currents) }
    }

    pair_by(clue, olds, currents, edit pairing)
  }
}

// Pairs up the leftover warnings that share this clue, the closest pairs first.
fn pair_by(clue: Clue, olds: [Trace], currents: [Trace], edit pairing: Pairing) {
  proved require pairs_only_moves(pairing, olds, currents)
  claim pairs_only_moves(pairing, olds, currents) and pairing.extends(old pairing)
  claim leaves_no_pair(clue, pairing, olds, currents)

  waiting = unpaired(pairing.old_of).sorted_by(at => currents[at].loses_ties)
  var shelf = Shelf(clue, olds, unpaired(pairing.current_of), currents, waiting)
  for start in 0..currents.size {
    invariant pairs_only_moves(pairing, olds, currents) and pairing.extends(old pairing)

    while pairing.old_of[start] is none {
      invariant pairs_only_moves(pairing, olds, currents) and pairing.extends(old pairing)
      invariant is_still_to_come(start, shelf, clue, pairing, olds, currents)

      (current_at, old_at) = closest_pair(start, edit shelf, pairing) else break
      pairing.link(current_at, old_at)
    }
  }
}

// Each pair that could still be made is on the shelf, for a current warning from `start` on.
spec fn is_still_to_come(
  start: Int,
  shelf: Shelf,
  clue: Clue,
  pairing: Pairing,
  olds: [Trace],
  currents: [Trace],
) -> Bool {
  pairing.old_of.size == currents.size
    and pairing.current_of.size == olds.size
    and every at in 0..currents.size {
      every old_at in 0..olds.size {
        if pairing.old_of[at] is none
            and pairing.current_of[old_at] is none
            and shares(clue, olds[old_at], currents[at]) {
          at >= start and shelf.offers(at, old_at)
        }
      }
    }
}

// Finds a current and an old warning that are each other's closest, by going from a warning to its
// closest, and on to that one's. Each step finds a better pair, so it can't go round in a circle.
// Returns none if there's no old warning for `start`.
fn closest_pair(start: Size, edit shelf: Shelf, pairing: Pairing) -> (Size, Size)? {
  claim shelf.keeps(old shelf, pairing.current_of)
  claim if result is some((at, old_at)) {
    shelf.groups(at, old_at) and (at == start or pairing.old_of.get(at) is some(none))
  }

  claim every old_at, partner in pairing.current_of {
    if partner is none and (old shelf).offers(start, old_at) { result is not none }
  }

  var current_at = start, old_at = try shelf.closest_old(start, pairing.current_of)
  while shelf.closest_current(old_at, pairing.old_of) is some(rival) and rival != current_at {
    current_at = rival
    old_at = shelf.closest_old(rival, pairing.current_of) else panic("a free one led to it")
  }

  (current_at, old_at)
}

// The searches that lead to a trade aren't proved, so this checks each one.
pub fn trade(at: Size, old_at: Size, olds: [Trace], currents: [Trace], edit pairing: Pairing) {
  was = olds[old_at]
  if not was.anchor.may_move() or strongest_clue(was, currents[at]) is none {
    panic("each trade is a move")
  }

  pairing.link(at, old_at)
}

// An early choice may have taken the only old warning that another could have come from. This looks
// for chains of trades that excuse one more warning each, which are a bipartite matching's
// augmenting paths. Once there are none, no pairing excuses more.
pub fn untangle(olds: [Trace], currents: [Trace], edit pairing: Pairing) {
  proved require pairs_only_moves(pairing, olds, currents)
  claim pairs_only_moves(pairing, olds, currents) and pairing.extends(old pairing)

  // A chain goes from an unexcused warning to a free one, and never leaves their signature.
  free = Set.of(unpaired(pairing.current_of).map(at => olds[at].signature[..]))
  unexcused = Set.of(unpaired(pairing.old_of).map(at => currents[at].signature[..]))
  tangled = free.intersection(unexcused)
  if tangled.is_empty() { return }

  old_ats = positions(olds, was => tangled.has(was.signature)).reversed()
  current_ats = positions(currents, now => tangled.has(now.signature))
  shelves = Clue.all.map(clue => Shelf(clue, olds, old_ats, currents, current_ats))
  var ends = copy shelves
  loop {
    var search = ChainSearch(shelves, pairing), found = false
    while search.next_chain(edit ends, pairing) is some((chain, free_at)) {
      pass_down(chain, free_at, olds, currents, edit ends, edit pairing)
      found = true
    }

    if not found { return }
  }
}

// With a shelf for each clue, these go by the strongest clue that any warning shares.
pub fn closest_old(edit shelves: [Shelf], current_at: Size, taken_by: [Size?]) -> Size? {
  for edit shelf in shelves {
    if shelf.closest_old(current_at, taken_by) is some(old_at) { return old_at }
  }

  none
}

fn closest_current(edit shelves: [Shelf], old_at: Size, taken_by: [Size?]) -> Size? {
  for edit shelf in shelves {
    if shelf.closest_current(old_at, taken_by) is some(current_at) { return current_at }
  }

  none
}

// One round of searches, which reaches each old warning at most once. There's a search from each
// unexcused warning, and they take turns. If one ran to its end it could use up the warnings that
// the others need, and there would be a round for nearly every chain.
type ChainSearch {
  shelves: List<Shelf>,
  reached_by: List<Size?>,
  turns: Deque<Turn>,
  finished: Set<Size>,  // The starts of the searches that have found a chain.
}

// The search from the current warning `start` goes on from `last`.
type Turn { start: Size, last: Size }

fn ChainSearch.new(take shelves: List<Shelf>, pairing: Pairing) -> ChainSearch {
  from shelves

  var turns = Deque<Turn>()
  for start in unpaired(pairing.old_of) { turns.push_back(Turn { start, last: start }) }
  ChainSearch {
    shelves,
    reached_by: List.filled(pairing.current_of.size, none),
    turns,
    finished: Set(),
  }
}

// Each warning in the chain could use the old one that the next one has, and the last could use the
// free one that is returned with it.
fn ChainSearch.next_chain(edit self, edit ends: [Shelf], pairing: Pairing) -> (List<Size>, Size)? {
  while @turns.pop_front() is some(Turn { start, last }) {
    if @finished.has(start) or pairing.old_of[start] is not none { continue }
    if closest_old(edit ends, last, pairing.current_of) is some(free_at) {
      @reached_by[free_at] = last
      @finished.add(start)
      return (@chain_to(last, pairing), free_at)
    }

    old_at = closest_old(edit @shelves, last, @reached_by) else continue
    @reached_by[old_at] = last
    holder = pairing.current_of[old_at] else panic("a free one would have ended the chain")
    @turns.push_back(Turn { start, last: holder })
    @turns.push_back(Turn { start, last })
  }

  none
}

fn ChainSearch.chain_to(self, last: Size, pairing: Pairing) -> List<Size> {
  var chain: List<Size> = [last], current_at = last
  while pairing.old_of[current_at] is some(old_at) {
    current_at = @reached_by[old_at] else panic("the search came this way")
    chain.push(current_at)
  }

  chain.reversed()
}

// Gives the chain's last warning a free old one, and each of the others the one that this frees.
// If an unexcused warning is closer to the one on offer, it gets that instead, and the rest of the
// chain isn't needed.
fn pass_down(
  chain: [Size],
  free_at: Size,
  olds: [Trace],
  currents: [Trace],
  edit ends: [Shelf],
  edit pairing: Pairing,
) {
  proved require pairs_only_moves(pairing, olds, currents)
  require free_at < olds.size, pairing.current_of[free_at] is none
  claim pairs_only_moves(pairing, olds, currents) and pairing.extends(old pairing)

  var offered = free_at
  for current_at in reverse chain {
    // The only old warning that has lost its partner is the one on offer.
    invariant every at in 0..olds.size {
      if pairing.current_of[at] is none { at == offered or (old pairing).current_of[at] is none }
    }

    was = olds[offered]
    var taker = current_at
    if closest_current(edit ends, offered, pairing.old_of) is some(rival)
        and closeness(was, currents[rival]) > closeness(was, currents[current_at]) {
      taker = rival
    }

    freed = pairing.old_of[taker]
    trade(taker, offered, olds, currents, edit pairing)
    offered = freed else return
  }

  panic("a chain starts with a warning that has no old one")
}
