// Compilers count a tab's columns differently, so only the order of a report's columns matters.
import ./places { without_folders }
import ./warning { Spot, Warning }

// What tells apart one report's warnings at a spot. A missing column comes first. A message may
// name columns too, and those at one spot differ in nothing else once their folders are gone.
pub data Columns { own: Int, message: Text }
pub Columns is Ordered

pub fn Columns.new(warning: Warning) -> Columns {
  claim if not warning.message.has('/') and not warning.message.has('\\') {
    result.message == warning.message
  }

  Columns { own: warning.column else -1, message: without_folders(warning.message) }
}

// A warning's ordinal is how many different columns its report gives at its spot before its own.
pub spec fn has_ordinal(warning: Warning, ordinal: Int, report: [Warning]) -> Bool {
  opaque

  any columns: List<Columns> {
    are_columns_at(columns, warning.file, warning.line, warning.spot(), report)
      and is_rising(columns)
      and columns.get(ordinal) == Columns(warning)
  }
}

spec fn are_columns_at(
  columns: [Columns],
  file: Str,
  line: Int,
  spot: Spot,
  report: [Warning],
) -> Bool {
  every column in columns {
    any each in report { is_at(each, file, line, spot) and Columns(each) == column }
  }
    and every each in report {
      not is_at(each, file, line, spot) or columns.has(Columns(each))
    }
}

// A spot has the file and the line, but the prover only knows that of one that the code works out.
spec fn is_at(warning: Warning, file: Str, line: Int, spot: Spot) -> Bool {
  warning.file == file and warning.line == line and warning.spot() == spot
}

spec fn is_rising(columns: [Columns]) -> Bool {
  every j in 0..columns.size {
    every i in 0..j { columns[i] < columns[j] }
  }
}

pub fn ordinals_in(report: [Warning]) -> List<Size> {
  claim result.size == report.size
  claim every at, warning in report { has_ordinal(warning, result[at], report) }

  // Spots are slow to work out, and most warnings have their line to themselves.
  is_crowded = share_lines(report)
  by_spot = columns_by_spot(report, is_crowded)
  var ordinals = List<Size>()
  for at, warning in report {
    invariant ordinals.size == at
      and every i in 0..at { has_ordinal(report[i], ordinals[i], report) }

    if is_crowded[at] {
      ordinals.push(ordinal_among(by_spot[warning.spot()], Columns(warning)))
    } else {
      proof alone_comes_first(report, at)
      ordinals.push(0)
    }
  }

  ordinals
}

proof fn alone_comes_first(report: [Warning], at: Size) {
  require at < report.size, is_alone(report, at)
  claim has_ordinal(report[at], 0, report)

  columns = [Columns(report[at])]
  prove are_columns_at(columns, report[at].file, report[at].line, report[at].spot(), report)
    and is_rising(columns)
}

fn ordinal_among(columns: [Columns], own: Columns) -> Size {
  claim if is_rising(columns) and columns.has(own) { columns.get(result) == own }

  columns.partition_point(each => each < own)
}

fn columns_by_spot(report: [Warning], is_crowded: [Bool]) -> Map<Spot, List<Columns>> {
  proved require marks_crowded(is_crowded, report)
  claim every spot, columns in result {
    are_columns_at(columns, spot.file, spot.line, spot, report) and is_rising(columns)
  }

  var by_spot = Map<Spot, List<Columns>>()
  for at, warning in report {
    invariant every spot, columns in by_spot {
      any i in 0..at {
        is_crowded[i] and is_at(report[i], spot.file, spot.line, spot)
      }
        and every column in columns {
          any each in report {
            is_at(each, spot.file, spot.line, spot) and Columns(each) == column
          }
        }
    }

    invariant every i in 0..at {
      if is_crowded[i] {
        by_spot.get(report[i].spot()) is some(columns) and columns.has(Columns(report[i]))
      }
    }

    if is_crowded[at] {
      by_spot.get_or_insert(warning.spot(), []).push(Columns(warning))
    }
  }

  for _, edit columns in by_spot {
    invariant every spot, each in by_spot {
      are_columns_at(each, spot.file, spot.line, spot, report)
        and (_rest.has(spot) or is_rising(each))
    }

    columns.sort()
    columns.dedup()
  }

  by_spot
}

spec fn is_alone(report: [Warning], at: Int) -> Bool {
  own = report.get(at) else return true
  every i, other in report { i == at or other.file != own.file or other.line != own.line }
}

spec fn marks_crowded(marks: [Bool], report: [Warning]) -> Bool {
  marks.size == report.size and every at, mark in marks { mark != is_alone(report, at) }
}

// Says of each warning whether another is on its line.
fn share_lines(report: [Warning]) -> List<Bool> {
  claim marks_crowded(result, report)

  var first_on = Map<(Str, Int), Size>(), found = List<Bool>()
  for at, warning in report {
    invariant every key, i in first_on {
      i < at and report[i].file == key.0 and report[i].line == key.1
    }

    invariant every each in report[..at] { first_on.has((each.file[..], each.line)) }

    first = first_on.get_or_insert((warning.file[..], warning.line), at)
    found.push(first != at)
    if first != at { found[first] = true }
  }

  found
}
