// A module's allowance, and how merges and waivers change it.

// Raises an allowance by `count` until it expires. Fixes pay it back, which lowers `count`.
pub data Waiver { id: Text, count: Size, expires: Moment, reason: Text, granted_by: Text }

pub fn Waiver.has_expired(self, now: Moment) -> Bool { now >= @expires }

fn Waiver.count_at(self, now: Moment) -> Size {
  if @has_expired(now) { 0 } else { @count }
}

pub data Budget {
  limit: Size,                 // The allowance without waivers.
  warnings: Size = 0,          // How many accepted warnings are charged to the module.
  waivers: List<Waiver> = [],  // The one that expires first comes first.
}

// The most warnings that the module may have.
pub fn Budget.allowance(self, now: Moment) -> Int {
  claim result == @limit + waived(@waivers, now)

  @limit + @waivers.sum(waiver => waiver.count_at(now))
}

// A waiver counts for nothing from the moment that it expires.
spec fn waived(waivers: [Waiver], now: Moment) -> Int {
  waivers.sum(waiver => if waiver.expires <= now { 0 } else { waiver.count })
}

// How many new warnings a change may add.
pub fn Budget.room(self, now: Moment) -> Int {
  claim result >= 0
  claim every added: Int {
    if added > 0 {
      (added <= result) == (@warnings + added <= @limit + waived(@waivers, now))
    }
  }

  max(@allowance(now) - @warnings, 0)
}

// How many warnings were merged under waivers that have ended.
pub fn Budget.overdue(self, now: Moment) -> Int { max(@warnings - @allowance(now), 0) }

// Whether this allows no more than `was` does, now and at every later time.
pub fn Budget.stays_within(self, was: Budget, now: Moment) -> Bool {
  claim result == @never_exceeds(was, now)

  proof gap_is_widest_at_an_expiry(self, was, now)

  // The gap between them can only grow when one of `was`'s waivers expires.
  @allowance(now) <= was.allowance(now) and was.waivers.all(waiver => {
    waiver.has_expired(now) or @allowance(waiver.expires) <= was.allowance(waiver.expires)
  })
}

pub spec fn Budget.never_exceeds(self, was: Budget, now: Moment) -> Bool {
  every time: Moment {
    time < now or @limit + waived(@waivers, time) <= was.limit + waived(was.waivers, time)
  }
}

// Whether this has no more room than `was` has, now and at every later time.
pub fn Budget.gains_no_room(self, was: Budget, now: Moment) -> Bool {
  claim result == @never_has_more_room(was, now)

  prove every time: Moment {
    if time >= now {
      was.room_at(last_expiry(was.waivers, now, time)) == was.room_at(time)
        and @room_at(last_expiry(was.waivers, now, time)) >= @room_at(time)
    }
  }

  @room(now) <= was.room(now) and was.waivers.all(waiver => {
    waiver.has_expired(now) or @room(waiver.expires) <= was.room(waiver.expires)
  })
}

pub spec fn Budget.never_has_more_room(self, was: Budget, now: Moment) -> Bool {
  every time: Moment { time < now or @room_at(time) <= was.room_at(time) }
}

spec fn Budget.room_at(self, time: Moment) -> Int {
  max(@limit + waived(@waivers, time) - @warnings, 0)
}

// Takes on the warnings that the codebase had at the start.
pub fn Budget.inherit(edit self, count: Size) {
  claim @warnings == old @warnings + count and @limit == old @limit + count

  @limit += count
  @warnings += count
}

pub fn Budget.grant(edit self, take waiver: Waiver) {
  claim @limit == old @limit and @warnings == old @warnings
  claim every time: Moment {
    waived(@waivers, time) == waived(old @waivers, time) + waived([old waiver], time)
  }

  @waivers.push(waiver)
  @waivers.sort_by(each => each.expires)
}

// Records a merge. Each fix lowers the allowance by one, unless it clears an overdue warning, whose
// place is already gone. So a fix never makes room for a new warning.
pub fn Budget.settle(edit self, fixed: Size, added: Size, now: Moment) {
  require fixed <= @warnings, added <= @room(now)
  require @waivers.is_sorted_by(waiver => waiver.expires)
  claim @is_settled(old self, fixed, added, now)

  // Whatever that rule says, nobody gains by a fix, and nobody is left further behind.
  claim @never_has_more_room(old self, now)
  claim @room(now) == (old self).room(now) - added
  claim @overdue(now) <= (old self).overdue(now)
  claim every time: Moment { @allowance(time) <= (old self).allowance(time) }

  fall = max(fixed - @overdue(now), 0)

  // Waived places go first, or the module would still be overdue when the waiver expires.
  waived_in_use = max(min(@warnings, @allowance(now)) - @limit, 0)
  paid_back = min(fall, waived_in_use)
  unused = @allowance(now) - @limit - waived_in_use
  @waivers = after_paying_back(@waivers, unused, paid_back, now)
  @limit -= fall - paid_back
  @warnings = @warnings - fixed + added
}

// This is what `was` should be after a merge, which had to fit in its room. The fixes still count
// after any waiver has expired.
pub spec fn Budget.is_settled(self, was: Budget, fixed: Int, added: Int, now: Moment) -> Bool {
  added <= was.room_at(now)
    and @warnings == was.warnings - fixed + added
    and every time: Moment {
      time < now or @limit + waived(@waivers, time) == was.allowance_after(fixed, time)
    }
    and @limit <= was.limit
    and @never_exceeds(was, now)
}

spec fn Budget.allowance_after(self, fixed: Int, time: Moment) -> Int {
  allowed = @limit + waived(@waivers, time)
  overdue = max(@warnings - allowed, 0)
  allowed - max(fixed - overdue, 0)
}

// Warnings take the places that last longest, so the `unused` ones are the first to expire. Paying
// one of those back would only lower the allowance until then.
fn after_paying_back(waivers: [Waiver], unused: Size, count: Size, now: Moment) -> List<Waiver> {
  proved require waivers.is_sorted_by(waiver => waiver.expires)
  claim is_paid_back(result, waivers, unused, count, now)
  claim every time: Moment { waived(result, time) <= waived(waivers, time) }

  var lowered = List<Waiver>(), to_skip = unused, to_pay = count
  for at, waiver in waivers {
    invariant to_skip == max(unused - waived(waivers[..at], now), 0)
    invariant to_pay == count - paid_among(waived(waivers[..at], now), unused, count)
    invariant is_paid_back(lowered, waivers[..at], unused, count, now)
    invariant every time: Moment { waived(lowered, time) <= waived(waivers[..at], time) }
    invariant every time: Moment {
      at == 0 or time < waivers[at - 1].expires or waived(waivers[..at], time) == 0
    }

    skipped = min(to_skip, waiver.count_at(now))
    paid = min(to_pay, waiver.count_at(now) - skipped)
    lowered.push(Waiver { ..waiver, count: waiver.count - paid })
    to_skip -= skipped
    to_pay -= paid
  }

  lowered
}

// At each later time, the waivers are lower by the places paid back that would have been left.
spec fn is_paid_back(
  lowered: [Waiver],
  was: [Waiver],
  unused: Int,
  count: Int,
  now: Moment,
) -> Bool {
  every time: Moment {
    time < now
      or waived(was, time) - waived(lowered, time)
        == paid_among(waived(was, now), unused, count)
          - paid_among(waived(was, now) - waived(was, time), unused, count)
  }
}

// How many of the first `places` to expire are paid back.
spec fn paid_among(places: Int, unused: Int, count: Int) -> Int {
  min(max(places - unused, 0), count)
}

proof fn gap_is_widest_at_an_expiry(budget: Budget, was: Budget, now: Moment) {
  spec holds_at_expiries = every waiver in was.waivers {
    waiver.expires <= now
      or budget.limit + waived(budget.waivers, waiver.expires)
        <= was.limit + waived(was.waivers, waiver.expires)
  }

  claim if holds_at_expiries
      and budget.limit + waived(budget.waivers, now) <= was.limit + waived(was.waivers, now) {
    budget.never_exceeds(was, now)
  }

  prove every time: Moment {
    if time >= now {
      waived(was.waivers, last_expiry(was.waivers, now, time)) == waived(was.waivers, time)
        and waived(budget.waivers, last_expiry(was.waivers, now, time))
          >= waived(budget.waivers, time)
    }
  }
}

// The last time from `start` to `end` at which a waiver expires, or else `start`.
spec fn last_expiry(waivers: [Waiver], start: Moment, end: Moment) -> Moment {
  claim result == start
    or (start < result <= end and any waiver in waivers { waiver.expires == result })
  claim every waiver in waivers { waiver.expires <= result or waiver.expires > end }

  last = waivers.last() else return start
  earlier = last_expiry(waivers[..waivers.size - 1], start, end)
  if earlier < last.expires <= end { last.expires } else { earlier }
}
