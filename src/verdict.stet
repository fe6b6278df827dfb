// Charges a change's new warnings against the allowances.
import ./comparison { Comparison, count_by_module, Entry }
import ./modules { Module }
import ./names { Name }

// `room` is what the module had before the change.
pub data Charge { introduced: Size, fixed: Size, room: Int }

// There's a charge for each module in which the change adds or fixes something.
pub data Verdict { charges: Map<Name, Charge>, introduced: List<Entry> }

// A change's fixes don't pay for its new warnings, or the total would never shrink.
pub fn Charge.fits(self) -> Bool { @introduced <= @room }

pub fn Verdict.passes(self) -> Bool { @charges.all((_, charge) => charge.fits()) }

pub fn judge(compared: Comparison, modules: Map<Name, Module>, now: Moment) -> Verdict {
  require compared.introduced.all(entry => modules.has(entry.charged_to))
  require compared.fixed.all(entry => modules.has(entry.charged_to))

  (introduced, fixed) = (count_by_module(compared.introduced), count_by_module(compared.fixed))
  var charges = Map<Name, Charge>()
  for name, entry in modules {
    if not introduced.has(name) and not fixed.has(name) { continue }
    charges[name] = Charge {
      introduced: introduced.get(name) else 0,
      fixed: fixed.get(name) else 0,
      room: entry.budget.room(now),
    }
  }

  Verdict { charges, introduced: compared.introduced }
}
