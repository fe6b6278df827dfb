// Finds the old warnings among the current ones, wherever they have moved.
import ./clues { closeness, Clue, shares, strongest_clue, Trace }
import ./pairing { Pairing }
import ./shelf { Shelf }

// Within a file, a warning may move anywhere. In another file it needs the same code above it or
// below it, or else fixing one `int i;` would excuse adding another anywhere in the codebase.
pub spec fn may_have_moved(was: Trace, now: Trace) -> Bool {
  was.signature == now.signature
    and (was.file == now.file or was.above == now.above or was.below == now.below)
}

spec fn pairs_only_moves(pairing: Pairing, olds: [Trace], currents: [Trace]) -> Bool {
  pairing.old_of.size == currents.size
    and pairing.current_of.size == olds.size
    and every at in 0..currents.size {
      if pairing.old_of[at] is some(old_at) {
        old_at < olds.size and may_have_moved(olds[old_at], currents[at])
      }
    }
}

spec fn leaves_no_pair(clue: Clue, pairing: Pairing, olds: [Trace], currents: [Trace]) -> Bool {
  pairing.old_of.size == currents.size
    and pairing.current_of.size == olds.size
    and every at in 0..currents.size {
      every old_at in 0..olds.size {
        if pairing.old_of[at] is none and pairing.current_of[old_at] is none {
          not shares(clue, olds[old_at], currents[at])
        }
      }
    }
}

pub fn pair(olds: [Trace], currents: [Trace]) -> Pairing {
  claim pairs_only_moves(result, olds, currents)

  // No warning is called new while one that it may have moved from is called fixed.
  claim every at in 0..currents.size {
    every old_at in 0..olds.size {
      if result.old_of[at] is none and result.current_of[old_at] is none {
        not may_have_moved(olds[old_at], currents[at])
      }
    }
  }

  var pairing = Pairing(olds.size, currents.size)
  for done, clue in Clue.all {
    invariant every tried: Clue {
      if Int(tried) < done { leaves_no_pair(tried, pairing, olds, currents) }
    }

    pair_by(clue, olds, currents, edit pairing)
  }

  while untangle(olds, currents, edit pairing) {}
  pairing
}

// Pairs up the leftover warnings that share this clue, the closest pairs first.
fn pair_by(clue: Clue, olds: [Trace], currents: [Trace], edit pairing: Pairing) {
  proved require pairs_only_moves(pairing, olds, currents)
  claim pairs_only_moves(pairing, olds, currents) and pairing.extends(old pairing)
  claim leaves_no_pair(clue, pairing, olds, currents)

  var free = unpaired(clue, olds, pairing.current_of)
  var unexcused = unpaired(clue, currents, pairing.old_of)
  for start in 0..currents.size {
    while pairing.old_of[start] is none {
      (current_at, old_at) = closest_pair(start, edit free, edit unexcused) else break
      pairing.link(current_at, old_at)
      free.remove(old_at)
      unexcused.remove(current_at)
    }
  }
}

fn unpaired(clue: Clue, traces: [Trace], partners: [Size?]) -> Shelf {
  from traces

  var found = Shelf([clue], traces)
  for at, partner in partners {
    if partner is none { found.add(at) }
  }

  found
}

// Finds a current and an old warning that are each other's closest, by going from a warning to its
// closest, and on to that one's. Each step finds a better pair, so it can't go round in a circle.
// Returns none if there's no old warning for `start`.
fn closest_pair(start: Size, edit free: Shelf, edit unexcused: Shelf) -> (Size, Size)? {
  var current_at = start
  loop {
    old_at = try free.closest_to(unexcused.traces[current_at])
    rival = unexcused.closest_to(free.traces[old_at]) else panic("one warning led to it")
    if rival == current_at { return (current_at, old_at) }
    current_at = rival
  }
}

// An early choice may have taken the only old warning that another could have come from. This looks
// for chains of trades that excuse one more warning each, which are a bipartite matching's
// augmenting paths. It returns false if there are none, and then no pairing excuses more.
fn untangle(olds: [Trace], currents: [Trace], edit pairing: Pairing) -> Bool {
  proved require pairs_only_moves(pairing, olds, currents)
  claim pairs_only_moves(pairing, olds, currents) and pairing.extends(old pairing)

  // A chain goes from an unexcused warning to a free one, and never leaves their signature.
  tangled = unpaired_signatures(olds, pairing.current_of)
    .intersection(unpaired_signatures(currents, pairing.old_of))

  var free = Shelf(Clue.all, olds), paired = Shelf(Clue.all, olds)
  for old_at, was in reverse olds {
    if not tangled.has(was.signature) { continue }
    if pairing.current_of[old_at] is none { free.add(old_at) } else { paired.add(old_at) }
  }

  var unexcused = Shelf(Clue.all, currents)
  for current_at, now in currents {
    if pairing.old_of[current_at] is none and tangled.has(now.signature) {
      unexcused.add(current_at)
    }
  }

  var found = false
  for current_at in 0..currents.size {
    if pairing.old_of[current_at] is not none { continue }
    (chain, free_at) =
      find_chain(current_at, currents, edit free, edit paired, pairing) else continue
    pass_down(chain, free_at, olds, currents, edit unexcused, edit pairing)
    found = true
  }

  found
}

fn unpaired_signatures(traces: [Trace], partners: [Size?]) -> Set<Str> {
  from traces

  var signatures = Set<Str>()
  for at, trace in traces {
    if partners[at] is none { signatures.add(trace.signature) }
  }

  signatures
}

// Searches depth first. Each warning in the chain could use the old one that the next one has, and
// the last could use the free one that is returned with it.
fn find_chain(
  start: Size,
  currents: [Trace],
  edit free: Shelf,
  edit paired: Shelf,
  pairing: Pairing,
) -> (List<Size>, Size)? {
  var chain: List<Size> = [start]
  while chain.last() is some(last) {
    if free.take_closest(currents[last]) is some(free_at) { return (chain, free_at) }
    if paired.take_closest(currents[last]) is some(old_at) {
      chain.push(pairing.current_of[old_at] else panic("a trade never frees an old warning"))
    } else {
      _ = chain.pop()
    }
  }

  none
}

// Gives the chain's last warning a free old one, and each of the others the one that this frees.
// If an unexcused warning is closer to the one on offer, it gets that instead, and the rest of the
// chain isn't needed. The search isn't proved, so this checks each trade.
fn pass_down(
  chain: [Size],
  free_at: Size,
  olds: [Trace],
  currents: [Trace],
  edit unexcused: Shelf,
  edit pairing: Pairing,
) {
  proved require pairs_only_moves(pairing, olds, currents)
  require free_at < olds.size, pairing.current_of[free_at] is none
  claim pairs_only_moves(pairing, olds, currents) and pairing.extends(old pairing)

  var offered = free_at
  for current_at in reverse chain {
    // The only old warning that has lost its partner is the one on offer.
    invariant every at in 0..olds.size {
      if pairing.current_of[at] is none { at == offered or (old pairing).current_of[at] is none }
    }

    was = olds[offered]
    var taker = current_at
    if unexcused.closest_to(was) is some(rival)
        and closeness(was, currents[rival]) > closeness(was, currents[current_at]) {
      taker = rival
    }

    if strongest_clue(was, currents[taker]) is none { panic("each trade is a move") }
    freed = pairing.old_of[taker]
    pairing.link(taker, offered)
    unexcused.remove(taker)
    offered = freed else return
  }

  panic("a chain starts with a warning that has no old one")
}
