// Edits the modules' budgets as warnings join the accepted list or leave it.
import server/store
import ./budget { Budget }
import ./entry { charged, count_by_module, Entry }
import ./modules { budget_of, Module }
import ./names { Name }

pub type Modules = store.Table<Name, Module>

pub fn inherit_all(edit table: Modules, inherited: [Entry]) {
  claim every name: Name {
    inherits(table.row(name), (old table).row(name), charged(inherited, name))
  }

  for name, count in count_by_module(inherited) {
    change_budget(edit table, name, budget => budget.inherit(count))
  }
}

spec fn inherits(now: Module?, was: Module?, count: Int) -> Bool {
  if count == 0 { return now == was }
  budget_of(now).warnings == budget_of(was).warnings + count
    and budget_of(now).limit == budget_of(was).limit + count
}

// Records a merge, or the forgetting of a platform, which only fixes warnings.
pub fn settle_all(edit table: Modules, fixed: [Entry], introduced: [Entry], now: Moment) {
  claim every name: Name {
    budget_of(table.row(name)).is_settled(
      budget_of((old table).row(name)),
      charged(fixed, name),
      charged(introduced, name),
      now,
    )
  }

  claim every name: Name {
    charged(fixed, name) + charged(introduced, name) > 0 or table.row(name) == (old table).row(name)
  }

  claim paths_in(table) == paths_in(old table)

  (fixes, additions) = (count_by_module(fixed), count_by_module(introduced))
  names = Set.of(fixes.keys() + additions.keys())
  prove every name: Name {
    names.has(name) == (charged(fixed, name) + charged(introduced, name) > 0)
  }

  for name in names {
    invariant paths_in(table) == paths_in(old table)
    invariant every each: Name {
      if names.has(each) and not _rest.has(each) {
        budget_of(table.row(each)).is_settled(
          budget_of((old table).row(each)),
          charged(fixed, each),
          charged(introduced, each),
          now,
        )
      } else {
        table.row(each) == (old table).row(each)
      }
    }

    (fewer, more) = (fixes.get(name) else 0, additions.get(name) else 0)

    // allow(slow-guard): it adds up one module's few waivers.
    change_budget(edit table, name, budget => budget.settle(fewer, more, now))
  }
}

pub spec fn paths_in(table: Modules) -> [(Name, List<Text>)] {
  table.entries().map(((name, entry)) => (name, entry.paths))
}

fn change_budget(edit table: Modules, name: Name, apply: fn(edit Budget)) {
  var entry = table.get(name) else panic("a warning's module is never removed")
  apply(edit entry.budget)
  table.put(name, entry)
}
