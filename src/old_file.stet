// Stores a file's earlier warnings in terms of its next ones. The files that are edited most may
// have most of the warnings, so one that has only changed its line mustn't be stored again.
import ./entry { Entry }
import ./warning { Position, Warning }

// A warning whose line is kept apart, so that the rest can be compared and shared.
pub data Placed { line: Position, rest: Frozen<Entry> }

// A file's warnings on one base, or none if the file isn't on that list.
pub type Version = List<Placed>?

pub fn version_of(row: List<Entry>?) -> Version {
  claim result == taken_apart(row)

  (try row).map(entry => Placed { line: entry.warning.line, rest: Frozen.of(at_line(entry, 0)) })
}

pub fn row_of(version: Version) -> List<Entry>? {
  claim result == put_together(version)

  (try version).map(placed => at_line(placed.rest, placed.line))
}

pub spec fn taken_apart(row: [Entry]?) -> [Placed]? {
  claim put_together(result) == row

  (try row).map(entry => Placed { line: entry.warning.line, rest: Frozen.of(at_line(entry, 0)) })
}

pub spec fn put_together(version: [Placed]?) -> [Entry]? {
  (try version).map(placed => at_line(placed.rest, placed.line))
}

fn at_line(entry: Entry, line: Position) -> Entry {
  Entry { ..entry, warning: Warning { ..entry.warning, line } }
}

pub data OldFile { entries: List<OldEntry>? }

// `next_at` is where the rest of the warning is in the next version.
pub type OldEntry = shared(line: Position, next_at: Size) | own(Placed)

pub fn OldFile.new(was: Version, next: Version) -> OldFile {
  claim restored(result.entries, next) == was

  entries = was else return OldFile { entries: none }
  var positions = Map<Frozen<Entry>, Size>()
  later = next else []
  for at, placed in later {
    invariant every rest, next_at in positions {
      next_at < later.size and later[next_at].rest == rest
    }

    positions[placed.rest] = at
  }

  var stored = List<OldEntry>()
  stored.reserve(entries.size)
  for placed in entries {
    stored.push(match positions.get(placed.rest) {
      some(next_at) => :shared(line: placed.line, next_at: next_at)
      none => :own(placed)
    })
  }

  OldFile { entries: stored }
}

pub fn OldFile.restore(self, next: Version) -> Version {
  claim result == restored(@entries, next)

  (try @entries).map(entry => match entry {
    :shared(line, next_at) => Placed { line, rest: (next else [])[next_at].rest }
    :own(placed) => placed
  })
}

pub spec fn restored(entries: [OldEntry]?, next: [Placed]?) -> [Placed]? {
  (try entries).filter_map(entry => entry.restored(next else []))
}

spec fn OldEntry.restored(self, next: [Placed]) -> Placed? {
  match self {
    :shared(line, next_at) => Placed { line, rest: (try next.get(next_at)).rest }
    :own(placed) => placed
  }
}

test "only the warnings that have changed by more than their line are stored again" {
  warning = Warning {
    file: "a.c",
    line: 1,
    column: none,
    message: "",
    source: "",
    above: "",
    below: "",
  }

  [a, b, c, d] = ["a", "b", "c", "d"].map(message => {
    Entry { warning: Warning { ..warning, message }, platforms: ["linux"], charged_to: "m" }
  }) else panic("there are four")

  next = version_of([d, at_line(c, 7), at_line(a, 9)])
  stored = OldFile(version_of([a, b, c]), next)
  expect stored.entries is some([:shared(1, 2), :own(_), :shared(1, 1)])
  expect row_of(stored.restore(next)) == [a, b, c]
}
