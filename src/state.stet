// The stored data. rules.stet has the rules that every change to it has to follow.
part rules

import error
import server/saved_state { Tx }
import server/store
import ./accepted { ByFile, listed }
import ./bases { Base, Bases }
import ./budget { Budget }
import ./change { Change, Stage }
import ./entry { charged, Entry }
import ./modules { budget_of, Module }
import ./names { Name }
import ./survey { Report, warnings_in }
import ./verdict { Charge }
import ./warning { Part, Warning }
import ./without_platform { survivors, take_off }

// The roles that a maintainer can issue a token for. A higher rank may do all that a lower one may.
pub table Role | rank: Int {
  contributor  | 0
  builder      | 1
}

pub const maintainer_rank = 2

pub data Token { role: Role, hash: Text }
pub data TokenIndexes { hash: store.Index<Text> }

TokenIndexes is store.Indexes<Name, Token> {
  fn add_keys(edit self, _name: Name, token: Token) { @hash.add_unique(token.hash) }
}

pub data Platform {}

pub data ChangeIndexes { stage: store.Index<Text>, open_on: store.Index<Int> }

ChangeIndexes is store.Indexes<Name, Change> {
  fn add_keys(edit self, _id: Name, change: Change) {
    if change.stage is :open(_) {
      @stage.add("open")
      @open_on.add(change.base_number)
    }
  }
}

pub type State {
  pub tokens: store.Table<Name, Token, store.InMemory, TokenIndexes> = store.Table(),

  // Each of these has to report on every change.
  pub platforms: store.Table<Name, Platform> = store.Table(),
  pub modules: store.Table<Name, Module> = store.Table(),
  pub changes: store.Table<Name, Change, store.InMemory, ChangeIndexes> = store.Table(),

  // By change and platform. Only open changes have any.
  pub reports: store.Table<(Name, Name), Report> = store.Table(),

  // The last merged commit, and its warnings by file.
  pub head: Name? = none,
  pub accepted: store.Table<Text, List<Entry>> = store.Table(),

  // The platforms that built that commit, unless forgotten. Older data has none until its next
  // merge.
  pub built_head: List<Name> = [],
  pub bases: Bases = Bases(),
}

pub State is store.Tables

pub const database = saved_state.Database<State>.new()

pub fn State.open_changes(self) -> List<Name> {
  claim every id: Name { result.has(id) == @is_open(id) }
  claim result.is_empty() or @is_open(result[0])

  @changes.all_with_key(it => it.stage, "open").keys()
}

pub fn State.open_changes_on(self, base_number: Int) -> List<Name> {
  claim every id: Name {
    result.has(id)
      == (@is_open(id) and @changes.row(id) is some(change) and change.base_number == base_number)
  }

  @changes.all_with_key(it => it.open_on, base_number).keys()
}

// The open changes that aren't on the head, by base with the oldest first, and then by id.
pub fn State.changes_behind(self) -> List<Name> {
  claim every id: Name {
    result.has(id)
      == (@is_open(id)
        and @changes.row(id) is some(change)
        and change.base_number < @bases.head_number)
  }

  @changes.all_by(it => it.open_on).before(@bases.head_number).keys()
}

// Each has its number, and the newest comes first.
pub fn State.kept_bases(self) -> List<(Int, Base)> {
  var kept = @bases.earlier.all().to_list()
  if @head_base() is some(head) { kept.push((@bases.head_number, head)) }
  kept.reversed()
}

pub fn State.head_base(self) -> Base? { Base { commit: try @head, platforms: @built_head } }

pub fn State.list_on(self, base_number: Size) -> ByFile { @bases.list_on(base_number, @accepted) }

// The platforms that built a kept base.
pub fn State.built(self, base_number: Size) -> List<Name> {
  if base_number == @bases.head_number { return @built_head }
  @bases.earlier.get(base_number)?.platforms else panic("an open change's base is kept")
}

// Each earlier base has the name, the platforms and the warnings that it had before.
pub spec fn State.keeps_bases_of(self, before: State) -> Bool {
  every number: Size {
    if @bases.is_earlier(number) {
      @base(number) == before.base(number) and every file: Text {
        @bases.file_on(number, file, @accepted.row(file))
          == before.bases.file_on(number, file, before.accepted.row(file))
      }
    }
  }
}

spec fn State.base(self, number: Size) -> Base? {
  if number == @bases.head_number { @head_base() } else { @bases.earlier.row(number) }
}

pub spec fn State.is_open(self, id: Name) -> Bool { @changes.row(id)?.stage is some(:open(_)) }

pub spec fn State.budget(self, name: Name) -> Budget { budget_of(@modules.row(name)) }

// How many more of the accepted warnings are the module's than its budget counts.
pub spec fn State.uncharged(self, name: Name) -> Int {
  charged(listed(@accepted), name) - @budget(name).warnings
}

// There is a platform, and each has built the change, or built its base and is unchanged.
pub spec fn State.has_all_reports(self, id: Name) -> Bool {
  any platform: Name { @platforms.row(platform) is not none } and every platform: Name {
    @platforms.row(platform) is none
      or @reports.row((id, platform)) is some(:built(_))
      or (@says_unchanged(id, platform) and @has_built_base(id, platform))
  }
}

pub spec fn State.says_unchanged(self, id: Name, platform: Name) -> Bool {
  @reports.row((id, platform)) is some(:unchanged)
}

pub spec fn State.is_unchanged_everywhere(self, id: Name) -> Bool {
  every platform: Name {
    @platforms.row(platform) is none or @says_unchanged(id, platform)
  }
}

pub spec fn State.has_built_base(self, id: Name, platform: Name) -> Bool {
  change = @changes.row(id) else return false
  if change.base is none { return false }
  if change.base_number == @bases.head_number { return @built_head.has(platform) }
  @bases.earlier.row(change.base_number) is some(base) and base.platforms.has(platform)
}

// Unless a platform built the change's base, the list doesn't say which warnings it gave there.
pub fn State.who_may_say_unchanged(self, id: Name) -> List<Name> {
  claim every platform: Name { result.has(platform) == @has_built_base(id, platform) }

  change = @changes.get(id) else return []
  if change.base is none { [] } else { @built(change.base_number) }
}

// The warnings that a listed platform has reported on the change.
pub spec fn State.has_reported(self, id: Name, warning: Warning) -> Bool {
  any platform: Name {
    @platforms.row(platform) is not none and warnings_in(@reports.row((id, platform))).has(warning)
  }
}

// Each part of the warning was reported at its spot, though perhaps by different platforms.
pub spec fn State.has_reported_parts(self, id: Name, warning: Warning) -> Bool {
  every part: Part {
    any platform: Name {
      @platforms.row(platform) is not none
        and warning.has_part_from(part, warnings_in(@reports.row((id, platform))))
    }
  }
}

// A successor has to inherit the platform's warnings first, by building a change that's merged.
pub fn State.may_forget(self, platform: Name) -> Bool {
  claim result
    == (@platforms.row(platform) is none
      and any other: Name { @platforms.row(other) is not none }
      and every other: Name { @platforms.row(other) is none or @built_head.has(other) })

  names = @platforms.all().keys()
  not names.is_empty() and names.all(name => name != platform and @built_head.has(name))
}

// Returns the change and its renames, and fails unless it's open.
pub fn State.open_change(self, id: Name) -> (Change, Map<Text, Text>) {
  change = error.found(@changes.get(id))
  :open(renames) =
    change.stage else fail error.conflict("The change is no longer open.", code: "closed")
  (change, renames)
}

pub fn State.close_change(edit self, id: Name, stage: Stage) {
  is_known = @changes.update(id, change => {
    change.stage = stage
    change.base_number = 0  // A default isn't saved, which leaves the row's space to a verdict.
  })

  if not is_known { panic("the change exists") }
  _ = @reports.remove_range(:under(id))
}

pub State is saved_state.Stored {
  // A token may be revoked while a request that used it is still running.
  fn check_caller(self, user: saved_state.AppUser, _now: Moment) {
    hash = user.key_hash else return
    if @tokens.find(it => it.hash, hash) is none { fail error.new(401, code: "token_revoked") }
  }

  // These are proved for every route, and checked again on every change.
  fn rules(before: State, after: State, edit tx: Tx) {
    // A new table won't compile until it's listed here.
    State {
      tokens: _,
      platforms: _,
      modules: _,
      changes: _,
      reports: _,
      head,
      accepted: _,
      built_head: _,
      bases: _,
    } = after

    // The allowances are set before the first list is adopted, and bind from then on.
    if before.head is not none {
      // One rule has to stay here, or the groups' proofs wouldn't be passed on to the routes.
      kept_head = tx.keeps_rule("the accepted list is never started again", head is not none)
      proved require kept_head

      allowance_rules(before, after, edit tx)
    }

    settling_rules(before, after, edit tx)
    landing_rules(before, after, edit tx)
    list_rules(before, after, edit tx)
  }
}
