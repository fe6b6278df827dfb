// Which old warning excuses which current one. Both are named by their positions in a list.

pub type Pairing {
  pub readonly old_of: List<Size?>,      // For each current warning, the old one that excuses it.
  pub readonly current_of: List<Size?>,  // For each old warning, the current one that it excuses.
}
  claim every current_at, partner in @old_of {
    if partner is some(old_at) {
      old_at < @current_of.size and @current_of[old_at] == some(current_at)
    }
  }

  claim every old_at, partner in @current_of {
    if partner is some(current_at) {
      current_at < @old_of.size and @old_of[current_at] == some(old_at)
    }
  }

pub fn Pairing.new(old_count: Size, current_count: Size) -> Pairing {
  claim result.old_of.size == current_count and result.current_of.size == old_count
  claim every partner in result.old_of { partner is none }

  Pairing { old_of: List.filled(current_count, none), current_of: List.filled(old_count, none) }
}

// Gives a current warning an old one that is free, and frees the one that it had before.
pub fn Pairing.link(edit self, current_at: Size, old_at: Size) {
  require current_at < @old_of.size, old_at < @current_of.size, @current_of[old_at] is none

  if @old_of[current_at] is some(freed) { @current_of[freed] = none }
  @old_of[current_at] = old_at
  @current_of[old_at] = current_at
}

// Every warning that had a partner in `earlier` still has one.
pub spec fn Pairing.extends(self, earlier: Pairing) -> Bool {
  @old_of.size == earlier.old_of.size
    and @current_of.size == earlier.current_of.size
    and every at in 0..@old_of.size {
      if @old_of[at] is none { earlier.old_of[at] is none }
    }
    and every at in 0..@current_of.size {
      if @current_of[at] is none { earlier.current_of[at] is none }
    }
}

pub fn unpaired(partners: [Size?]) -> List<Size> {
  claim every at, partner in partners {
    if partner is none { result.has(at) }
  }

  positions(partners, partner => partner is none)
}

pub fn positions<T>(items: [T], is_wanted: fn(T) -> Bool) -> List<Size> {
  var found = List<Size>()
  for at, item in items {
    if is_wanted(item) { found.push(at) }
  }

  found
}
