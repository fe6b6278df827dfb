// What callers are shown of changes and warnings.
import error
import json { Json }
import ./access
import ./change { Change }
import ./comparison { Entry }
import ./names { Name }
import ./review
import ./state { State }
import ./verdict { Verdict }

pub data WarningView {
  file: Text,
  line: Int,
  column: Int?,
  message: Text,
  source: Text,
  platforms: List<Name>,
  charged_to: Name,
}

pub WarningView is Json { charged_to as "module" }

pub fn warning_view(entry: Entry) -> WarningView {
  Entry { warning, platforms, charged_to } = entry
  WarningView {
    file: warning.file,
    line: warning.line,
    column: warning.column,
    message: warning.message,
    source: warning.source,
    platforms,
    charged_to,
  }
}

// A first change is `ready` once it can be adopted.
pub type Status = waiting | ready | passed | refused | withdrawn | stale | adopted | merged
pub type Progress = missing | failed | built

pub data ChargeView { name: Name, introduced: Int, fixed: Int, room: Int, fits: Bool }
ChargeView is Json { name as "module" }

// With no verdict, `charges` and `introduced` are left out, since empty lists would look like a
// clean build.
pub data ChangeView is Json {
  id: Name,
  author: Name,
  base: Name?,
  commit: Name,
  status: Status,
  platforms: Map<Text, Progress>? = none,
  charges: List<ChargeView>? = none,
  introduced: List<WarningView>? = none,
}

// Someone else's change gets 404, as if it didn't exist.
pub fn change_for(state: State, caller: Str, rank: Int, id: Name, now: Moment) -> ChangeView {
  claim succeeds
    == (state.changes.row(id) is some(change)
      and (rank >= 1 or caller == "contributor:{change.author}"))

  // It shows the warnings that the change introduced, and no others.
  claim if succeeds {
    if shown_verdict(state, id, now) is some(found) {
      result.introduced == found.introduced.map(entry => warning_view(entry))
    } else {
      result.introduced is none and result.charges is none
    }
  }

  claim if succeeds {
    (result.status is :passed)
      == (state.is_open(id) and shown_verdict(state, id, now) is some(found) and found.passes())
  }

  change = state.changes.get(id) else fail error.not_found()
  if not access.may_see(caller, rank, change) { fail error.not_found() }
  change_view(state, id, change, now)
}

spec fn shown_verdict(state: State, id: Name, now: Moment) -> Verdict? {
  change = try state.changes.row(id)
  match change.stage {
    :open(renames) if change.base is not none => review.verdict_on(state, id, renames, now)
    :merged(found) => found
    else => none
  }
}

fn change_view(state: State, id: Name, change: Change, now: Moment) -> ChangeView {
  Change { author, base, commit, stage } = change
  var view = ChangeView { id, author, base, commit, status: :waiting }
  match stage {
    :open(renames) => {
      platforms = state.platforms.all().keys()
      view.platforms =
        Map.of_pairs(platforms.map(platform => (platform, progress_of(state, id, platform))))
      if base is none {
        if review.is_complete(state, id) { view.status = :ready }
      } else if review.verdict_on(state, id, renames, now) is some(found) {
        view.show(if found.passes() { :passed } else { :refused }, found)
      }
    }
    :withdrawn => view.status = :withdrawn
    :stale => view.status = :stale
    :adopted => view.status = :adopted
    :merged(found) => view.show(:merged, found)
  }

  view
}

fn progress_of(state: State, id: Name, platform: Name) -> Progress {
  match state.reports.read((id, platform), report => report is :built(_)) {
    none => :missing
    some(false) => :failed
    some(true) => :built
  }
}

fn ChangeView.show(edit self, status: Status, found: Verdict) {
  @status = status
  @introduced = found.introduced.map(entry => warning_view(entry))
  @charges = found.charges.map((name, charge) => ChargeView {
    name,
    introduced: charge.introduced,
    fixed: charge.fixed,
    room: charge.room,
    fits: charge.fits(),
  })
}
