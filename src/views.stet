// What callers are shown of changes and warnings.
import error
import json { Json }
import ./access
import ./change { Change }
import ./entry { Entry }
import ./judging
import ./names { Name }
import ./state { State }
import ./verdict { Verdict }

pub data WarningView {
  file: Text,
  line: Int,
  column: Int?,
  message: Text,
  source: Text,
  platforms: List<Name>,
  charged_to: Name,
}

pub WarningView is Json { charged_to as "module" }

pub fn warning_view(entry: Entry) -> WarningView {
  Entry { warning, platforms, charged_to } = entry
  WarningView {
    file: warning.file,
    line: warning.line,
    column: warning.column,
    message: warning.message,
    source: warning.source,
    platforms,
    charged_to,
  }
}

// A first change is `ready` once it can be adopted. One is `behind` if it would pass, but isn't on
// the head.
pub type Status = waiting | ready | passed | behind | refused | withdrawn | stale | adopted | merged
pub type Progress = missing | failed | built | unchanged

pub data ChargeView { name: Name, introduced: Int, fixed: Int, room: Int, fits: Bool }
ChargeView is Json { name as "module" }

// With no verdict, the last three fields are left out, since empty ones would look like a clean
// build.
pub data ChangeView is Json {
  id: Name,
  author: Name,
  base: Name?,
  commit: Name,
  status: Status,
  behind_by: Int? = none,  // The merges since an open change's base.
  platforms: Map<Text, Progress>? = none,
  charges: List<ChargeView>? = none,
  introduced: List<WarningView>? = none,
  withheld: Int? = none,  // How many introduced warnings this caller isn't shown.
}

// Someone else's change gets 404, as if it didn't exist.
pub fn change_for(state: State, caller: Str, rank: Int, id: Name, now: Moment) -> ChangeView {
  claim succeeds
    == (state.changes.row(id) is some(change)
      and (rank >= 1 or caller == "contributor:{change.author}"))

  // It shows the introduced warnings that are for this caller and no others, and counts the rest.
  claim if succeeds {
    if shown_verdict(state, id, now) is some(found) {
      result.introduced == shown_to(rank, found).map(entry => warning_view(entry))
        and result.withheld is some(count)
        and count == found.introduced.size - shown_to(rank, found).size
    } else {
      result.introduced is none and result.charges is none and result.withheld is none
    }
  }

  claim if succeeds {
    (result.status is :passed | :behind)
      == (state.is_open(id) and shown_verdict(state, id, now) is some(found) and found.passes())
  }

  claim if succeeds and result.status is :passed | :behind {
    (result.status is :passed) == (state.changes.row(id)?.base_number == state.bases.head_number)
  }

  change = state.changes.get(id) else fail error.not_found()
  if not access.may_see(caller, rank, change) { fail error.not_found() }
  change_view(state, rank, id, change, now)
}

// A contributor gets those that a platform which built the base gives, if it's known which did.
spec fn shown_to(rank: Int, found: Verdict) -> [Entry] {
  found.introduced.filter(entry => {
    rank >= 1
      or found.built_base.is_empty()
      or entry.platforms.any(platform => found.built_base.has(platform))
  })
}

spec fn shown_verdict(state: State, id: Name, now: Moment) -> Verdict? {
  change = try state.changes.row(id)
  match change.stage {
    :open(renames) if change.base is not none =>
      judging.verdict_on(state, id, change.base_number, renames, now)
    :merged(found) => found
    else => none
  }
}

fn change_view(state: State, rank: Int, id: Name, change: Change, now: Moment) -> ChangeView {
  Change { author, base, base_number, commit, stage } = change
  var view = ChangeView { id, author, base, commit, status: :waiting }
  match stage {
    :open(renames) => {
      platforms = state.platforms.all().keys()
      view.platforms =
        Map.of_pairs(platforms.map(platform => (platform, progress_of(state, id, platform))))
      if base is none {
        if judging.is_complete(state, id) { view.status = :ready }
      } else {
        behind_by = state.bases.head_number - base_number
        view.behind_by = behind_by
        if judging.verdict_on(state, id, base_number, renames, now) is some(found) {
          view.show(status_of(found, behind_by), found, rank)
        }
      }
    }
    :withdrawn => view.status = :withdrawn
    :stale => view.status = :stale
    :adopted => view.status = :adopted
    :merged(found) => view.show(:merged, found, rank)
  }

  view
}

fn status_of(found: Verdict, behind_by: Int) -> Status {
  if not found.passes() { :refused } else if behind_by == 0 { :passed } else { :behind }
}

fn progress_of(state: State, id: Name, platform: Name) -> Progress {
  progress = state.reports.read((id, platform), report => match report {
    :failed => Progress.failed
    :built(_) => Progress.built
    :unchanged => Progress.unchanged
  })

  progress else :missing
}

fn ChangeView.show(edit self, status: Status, found: Verdict, rank: Int) {
  claim @status == status and @introduced == shown_to(rank, found).map(entry => warning_view(entry))
  claim @withheld is some(count) and count == found.introduced.size - shown_to(rank, found).size

  shown = found.introduced.filter(entry => access.may_see_warning(rank, found, entry))
  @status = status
  @introduced = shown.map(entry => warning_view(entry))
  @withheld = found.introduced.size - shown.size
  @charges = found.charges.map((name, charge) => ChargeView {
    name,
    introduced: charge.introduced,
    fixed: charge.fixed,
    room: charge.room,
    fits: charge.fits(),
  })
}
