// A proposed change to the codebase.
import ./names { Name }
import ./verdict { Verdict }

// One commit, built on one base. A new push or a rebuild on another base is a new change, so a late
// report can never be taken for a report on other code. The first change has no base.
pub data Change {
  author: Name,
  base: Name?,
  base_number: Size = 0,  // While it's open. On older data it's 0, and so is the head's.
  commit: Name,
  stage: Stage,
}

pub type Stage =
  | open(Map<Text, Text>)  // It has the new path of each file that it renames.
  | withdrawn
  | stale    // Another was adopted, its base was dropped, or too many fell behind.
  | adopted  // Its warnings became the first accepted list.
  | merged(Verdict)
