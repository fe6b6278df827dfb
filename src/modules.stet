// The parts of the codebase that each have an allowance.
import ./budget { Budget }
import ./names { Name }

// `paths` are the folders and files that belong to the module.
pub data Module { paths: List<Text>, budget: Budget }

// A module that doesn't exist has no allowance.
pub fn budget_of(entry: Module?) -> Budget {
  if entry is some(known) { known.budget } else { Budget { limit: 0 } }
}

// The module of any file that no module lists.
pub const other: Name = "other"

// Which module lists each path.
pub type Owners { by_path: Map<Text, Name> }

pub fn Owners.new(modules: [(Name, Module)]) -> Owners {
  owners_of(modules.map(((name, entry)) => (name, entry.paths)))
}

// This isn't given the budgets, so a proof knows that a merge makes no difference to it.
fn owners_of(listed: [(Name, List<Text>)]) -> Owners {
  var by_path = Map<Text, Name>()
  for (name, paths) in listed {
    for path in paths { by_path[path] = name }
  }

  Owners { by_path }
}

pub fn Owners.who_lists(self, path: Str) -> Name? { @by_path.get(path) }

// A file belongs to the module that lists it, or else to the one that lists its nearest folder.
pub fn Owners.module_of(self, file: Str) -> Name {
  var path = file
  loop {
    if @who_lists(path) is some(name) { return name }
    path = path[..path.find_last('/') else return other]
  }
}

test "a file belongs to the module with its nearest folder" {
  budget = Budget { limit: 0 }
  var modules = List<(Name, Module)>()
  modules.push(("blas", Module { paths: ["src/blas", "include/blas.h"], budget }))
  modules.push(("core", Module { paths: ["src"], budget }))
  owners = Owners(modules)
  expect owners.module_of(each("src/blas/level1/dot.c", "include/blas.h")) == "blas"
  expect owners.module_of("src/blast/a.c") == "core"
  expect owners.module_of(each("a.c", "/src/a.c", "include/lu.h")) == other
}
