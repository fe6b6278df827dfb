// Charges a change's new warnings against the allowances.
import ./comparison { Comparison }
import ./entry { charged, count_by_module, Entry }
import ./modules { Module }
import ./names { Name }

// `room` is what the module had before the change.
pub data Charge { introduced: Size, fixed: Size, room: Int }

// There's a charge for each module in which the change adds or fixes something.
pub data Verdict {
  charges: Map<Name, Charge>,
  introduced: List<Entry>,
  built_base: List<Name> = [],  // The platforms that built the change's base. Older data has none.
}

// If only newly added platforms give a warning, it may have been there before the change.
pub fn Verdict.may_be_old(self, entry: Entry) -> Bool {
  not @built_base.is_empty() and entry.platforms.all(platform => not @built_base.has(platform))
}

// A change's fixes don't pay for its new warnings, or the total would never shrink.
pub fn Charge.fits(self) -> Bool { @introduced <= @room }

pub fn Verdict.passes(self) -> Bool { @charges.all((_, charge) => charge.fits()) }

pub fn judge(
  compared: Comparison,
  built_base: [Name],
  modules: Map<Name, Module>,
  now: Moment,
) -> Verdict {
  claim result.introduced == compared.introduced and result.built_base == built_base
  claim result.passes()
    == every name, entry in modules { charged(compared.introduced, name) <= entry.budget.room(now) }

  claim every name: Name {
    (result.charges.get(name)?.introduced else 0) == charged(compared.introduced, name)
      and (result.charges.get(name)?.fixed else 0) == charged(compared.fixed, name)
  }

  claim every name: Name {
    modules.has(name) or (not result.charges.has(name) and charged(compared.introduced, name) == 0)
  }

  claim if compared.introduced.is_empty() and compared.fixed.is_empty() {
    result.charges.is_empty()
  }

  (introduced, fixed) = (count_by_module(compared.introduced), count_by_module(compared.fixed))
  var charges = Map<Name, Charge>()
  names = (introduced.keys() + fixed.keys()).sorted()
  for at, name in names {
    invariant every done in names[..at] { charges.has(done) }
    invariant every done, charge in charges {
      charge.introduced == charged(compared.introduced, done)
        and charge.fixed == charged(compared.fixed, done)
        and modules.get(done) is some(known)
        and charge.room == known.budget.room(now)
    }

    entry = modules.get(name) else panic("a warning's module is never removed")
    charges[name] = Charge {
      introduced: introduced.get(name) else 0,
      fixed: fixed.get(name) else 0,
      room: entry.budget.room(now),
    }
  }

  prove every name: Name {
    if introduced.has(name) or fixed.has(name) { names.has(name) }
  }

  prove every name: Name {
    if not charges.has(name) { charged(compared.introduced, name) == 0 }
  }

  Verdict { charges, introduced: compared.introduced, built_base }
}
