# Notes

## Rules that must always hold
1. A warning that merely moved is never counted as new.
2. Each old warning excuses at most one current warning.
3. No change is merged with more new warnings in a module than the module has room for.
4. An allowance falls when fixes are merged, and rises only by a maintainer's waiver, until that
   expires.
5. A platform that failed to report never counts as having no warnings.
6. Contributors see only the warnings that they introduced.
7. When the further lines tell a moved warning from its copy, the copy is the one shown and charged.
8. Further lines never change how many warnings a change introduces in all.
9. No reported warning is left out of a verdict, and each accepted one is charged to one module.
10. Only a change on the head is ever merged, so no fix lowers an allowance twice.
11. Forgetting a platform never raises an allowance or makes room, now or later, and never removes a
    warning that another platform gave.
12. A warning that only retired platforms gave never excuses one that no newly added platform gives.
13. A warning that's withheld from a contributor is still charged.
14. The accepted list changes only when a change lands, or by forgetting, which adds and rewrites no
    warning.
15. While a change stays open, merging another never alters which warnings it introduces or fixes, or
    which are withheld.
16. An earlier base keeps the list and the platforms that it last had as the head.
17. A change never fixes a warning that a platform gave on its base, while that platform's report says
    `unchanged`.
18. A change on which every platform's report says `unchanged` introduces nothing, and merging it
    alters no allowance.
19. Changing a line's indentation never alters what a change is charged or credited.
20. A warning that only skipping platforms gave never frees another accepted warning to excuse a new
    one, or to count as fixed.
21. If a change only takes warnings away, and moves none, an honest `unchanged` gets the same charges
    as building it, on a list that holds each warning once and on its true line. The exception is a
    warning whose surrounding lines aren't those on the list, as when a fix edits them, so that it
    looks more like a copy that's gone than like itself. Rules 7 and 17 then come first.

## Other rules that a user would notice
- An allowance is the most warnings that a module may have: those it inherited, plus a few spare
  places. New warnings are charged against that spare part, called the room.
- When a waiver expires, what was merged under it isn't blamed on later changes. The module is shown
  as overdue, and has no room until as many warnings are fixed or another waiver covers them.
- A warning that moves to another module's folder stays charged to its first module.
- A platform that's added later has no adoption. Its old warnings are charged to each change on a
  base that it didn't build.
- A change's fixes don't pay for its new warnings, and a spare place that was used never comes back.
- Editing a warning's own line, beyond its spacing, fixes the old warning and introduces a new one.
- Having no lines on one side counts as having the same lines there, so a builder that sends no
  context lets a warning move to any file, and one on a file's first line may move to another's.
- A warning with the same file, line, message and source is at the same spot, and counts once, however
  often and on however many platforms it's reported, unless one report gives it at several columns.
  For that, two messages are the same only if they differ in nothing but the folders of the files
  that they name, and in columns. It's fixed when no platform gives it. A repeat within one report
  may add to its surrounding lines, as a later platform's report may.
- If older data has one warning twice, at two platforms' columns, the extra one may excuse an alike
  new warning in place of counting as fixed, as any fixed warning may.
- In a message, a file is a word that has a source file's ending (src/places.stet lists them), or has
  a dot and is followed by a position, such as `:12:5`, `(12,5)` or a range. A line number is such a
  position, or follows `line`, `lines`, `col`, `column` or `columns`. A column follows one of the
  last three, or is the rest of a position after its line, in a source file or after `line`.
- A name that's made from a line number, such as `guard_12`, and the part of a path before a space
  both count in a message, so a move that changes one makes the warning new. A builder can blank them.
- `p.c` in a message is a field if the warning's own line uses it, in its first 500 bytes of code and
  before any string or comment, and otherwise a file. So on a line such as `use(p);` a warning about
  `p.c` may excuse one about `p.h`. It never excuses both.
- A release from before January 2027 kept just one of two messages at a spot, if they differed only in
  what looked like files or line numbers. Against its list, the other is new.
- From the most in common to the least, a pair shares: the file and the nearest lines on both sides,
  the file and those above, the file and those below, both sides, the file, those above, those below.
- The closest pairs are made first, and then traded where that excuses more. No warning is left new
  or fixed while a worse match has its place, unless that one is at its own spot, as below. Where
  several sets of trades excuse as many, the one that's made may not be the closest as a whole.
- A file belongs to the module that lists it or its nearest folder. Any other file belongs to
  `other`, which has no spare places unless a maintainer gives it some before the adoption.
- A module that is defined after the adoption starts with no allowance. Changing a module's paths
  only affects new warnings, and modules can't be removed.
- Fixes first clear a module's overdue warnings, then pay back the waivers in use, starting with the
  one that expires first, and then lower its lasting allowance. Paying back lowers a waiver's `count`.
  The places in use are those that last longest.
- Waivers add up, and any change may use one. An expired one is listed until it's removed.
- A verdict is worked out afresh each time, so a change that passed can be refused when it's merged.
- A platform's latest report on a change replaces its earlier one, even if it says `failed`. A
  `failed` report's `warnings` may hold any JSON, but an unknown field beside them still gets 400.
- Only a platform that built a change's base may say `unchanged`, since the list doesn't say what any
  other gave there (rule 5). On a base from older data that can't say who built it, none may.
- A warning that an `unchanged` platform gave may move only if another platform that gave it reports
  one with its message and source. It's then matched like any other, and moves for all its platforms.
  Otherwise it's pinned: it follows declared renames, and excuses only a warning at its own spot.
- So if mac says `unchanged`, and linux reports a warning that both gave on another line, it has
  moved. If only mac gave it, linux's is a copy, and is charged.
- If a platform that built the change gave a pinned warning too, a warning at its spot is that same
  one, unless a closer match is left over. Then the closer one has moved there, and the list keeps
  both. Any other pinned warning comes last, as README.md says. There, one line on a side differs
  from two, and from none.
- A warning that an `unchanged` platform gave hasn't moved if its other platforms all report it at its
  own spot, with nothing different but that some of its nearest lines are missing.
- Before any trades, an accepted warning that's left over takes the one at its own spot from a closer
  match, if only some of its own platforms report that one, with no lines that the list lacks. That
  holds for full builds too (rule 21). If an `unchanged` platform gave it, the lines may differ. But
  if both have some, and the nearest two differ on each side, a match that shares both sides keeps it.
- When a warning that an `unchanged` platform gave is also reported, its accepted surrounding lines
  may add to the reported ones, as a later platform's may.
- A retired platform's warnings stay accepted and follow declared renames. They can't be fixed until
  it reports again or is forgotten.
- Forgetting a platform again, or an unknown one, removes 0, unless it gets 409 as any other would.
  A merged change's verdict still names a forgotten platform. If that's listed again, it's newly
  added. One that was only retired isn't, unless a change was merged without it.
- A retired platform that's listed again is no longer retired, so its warnings may excuse anyone's. One
  that was fixed while it was away can come back free, in the first change that's merged after its
  return. Forgetting it before it's listed again prevents that.
- On a base from older data that can't say who built it, every platform counts as newly added for
  matching, so a retired platform's warning may excuse anyone's. Forgetting gets 409 while that base
  is the head, and `GET /bases` shows no `platforms` for it.
- The adoption and each merge make a base, and the latest 20 are kept. A change may be opened on any
  of them, and takes the latest that has its `base` as a name. It's judged against that base's list
  and platforms, with the present listed platforms, module paths, waivers and room.
- The adoption makes the other first changes stale. A merge makes a change stale if its base is no
  longer kept, or to leave at most 100 open on earlier bases, taking the oldest base first and then
  ids in byte order.
- A change's id is never reused. Opening an open change again with the same details is harmless, even
  at a limit on open changes, and leaves it on its own base.
- A first change has no base and is never behind, so merging it gets `not_adopted`.
- Merging a change twice gets 409, unless both requests have the same `idempotency-key`.
- A stale or withdrawn change's reports are dropped, so it shows no warnings. A merged one keeps its
  verdict.
- `withheld` stands beside a change's list of `introduced` warnings. The counts in its `charges` are
  the same for every caller, and include the withheld ones.
- A contributor's token shows the changes whose `author` is its name. It doesn't show the accepted
  list, and someone else's change gets 404.
- Names and ids are 1 to 100 letters, digits or any of `. _ - + @`.
- There may be 16 platforms, 1,000 modules besides `other`, 200 waivers in a module, 1,000 open
  changes and 10,000 tokens.
