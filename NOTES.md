# Notes

README.md explains the terms.

## Rules that must always hold
1. A warning that merely moved is never counted as new.
2. Each old warning excuses at most one current warning.
3. No change is merged with more new warnings in a module than the module has room for.
4. An allowance falls when fixes are merged, and rises only by a maintainer's waiver, until that
   expires.
5. A platform that failed to report never counts as having no warnings.
6. Contributors see only the warnings that they introduced.
7. When the lines beyond the nearest two tell a moved warning from its copy, the copy is the one
   shown and charged.
8. Those further lines never change how many warnings a change introduces in all.
9. No reported warning is left out of a verdict, and each accepted one is charged to one module.
10. Only a change on the head is ever merged, so no fix lowers an allowance twice.
11. Forgetting a platform never raises an allowance or makes room, now or later, and never removes a
    warning that another platform gave, or adds or rewrites one.
12. A warning that only retired platforms gave never excuses one that no newly added platform gives.
13. A warning that's withheld from a contributor is still charged.
14. The accepted list changes only when a change lands, or by forgetting.
15. While a change stays open, merging another never alters which warnings it introduces or fixes, or
    which are withheld.
16. An earlier base keeps the list and the platforms that it last had as the head.
17. A change never fixes a warning that a platform gave on its base, while that platform's report says
    `unchanged`.
18. A change on which every platform's report says `unchanged` introduces nothing, and merging it
    alters no allowance.
19. Changing a line's indentation never alters what a change is charged or credited.
20. A warning that only unchanged platforms gave never frees another accepted warning to excuse a new
    one, or to count as fixed.
21. If a change only takes warnings away, and moves none, an honest `unchanged` gets the same charges
    as building it, on a list that holds each warning once and on its true line. The exception is a
    warning whose surrounding lines aren't those on the list, as when a fix edits them, so that it
    looks more like a copy that's gone than like itself. Rules 7 and 17 then come first.

## Other rules that a user would notice

### Modules and allowances
- A file belongs to the module that lists it or its nearest folder, or else to `other`. That has no
  spare places unless a maintainer gives it some before the adoption.
- A warning stays charged to its first module, even if it moves or the modules' paths change.
- A module that's defined after the adoption starts with no allowance. Modules can't be removed.
- A change's fixes don't pay for its new warnings, and a spare place that was used never comes back.
- Waivers add up, and any change may use one. An expired one is listed until it's removed.
- Overdue warnings aren't blamed on later changes, but their module has no room until as many are
  fixed or another waiver covers them.
- Fixes first clear a module's overdue warnings, then pay back the waivers in use, starting with the
  one that expires first, and then lower its lasting allowance. Paying back lowers a waiver's `count`.
  The places in use are those that last longest.

### Changes
- A change takes the latest kept base that has its `base` as a name. It's judged against that base's
  list and platforms, with the present listed platforms, module paths, waivers and room.
- A verdict is worked out afresh each time, so a change that passed can be refused when it's merged.
- A change's id is never reused. Opening an open change again with the same details is harmless, even
  at a limit on open changes.
- A first change has no base and is never behind, so merging it gets `not_adopted`.
- Merging a change twice gets 409, unless both requests have the same `idempotency-key`.
- A stale or withdrawn change's reports are dropped, so it shows no warnings. A merged one keeps its
  verdict.
- A contributor's changes are those whose `author` is their token's name. Any other gets 404.

### Messages
- In a message, a file is a word that has a source file's ending (src/places.stet lists them), or has
  a dot and is followed by a position, such as `:12:5`, `(12,5)` or a range. A line number is such a
  position, or follows `line`, `lines`, `col`, `column` or `columns`. A column follows one of the
  last three, or is the rest of a position after its line, in a source file or after `line`.
- A name that's made from a line number, such as `guard_12`, and the part of a path before a space
  both count in a message, so a move that changes one makes the warning new. A builder can blank them.
- `p.c` in a message is a field if the warning's own line uses it, in its first 500 bytes of code and
  before any string or comment, and otherwise a file. So on a line such as `use(p);` a warning about
  `p.c` may excuse one about `p.h`. It never excuses both.
- Two warnings are at one spot only if their messages differ in nothing but columns and the folders of
  the files that they name. A repeat within one report counts once, and may add to the warning's
  surrounding lines, as a later platform's report may.

### Matching
- Editing a warning's own line, beyond its spacing, fixes the old warning and introduces a new one.
- Having no lines on one side counts as having the same lines there, so a builder that sends no
  surrounding lines lets a warning move to any file, and one on a file's first line may move to
  another's.
- From the most in common to the least, a pair shares: the file and the nearest lines on both sides,
  the file and those above, the file and those below, both sides, the file, those above, those below.
- The closest pairs are made first, and then traded where that excuses more. No warning is left new
  or fixed while a worse match has its place, unless that one is at its own spot, as below. Where
  several sets of trades excuse as many, the one that's made may not be the closest as a whole.
- Before any trades, an accepted warning that's left over takes the one at its own spot from a closer
  match, if only some of its own platforms report that one, with no lines that the list lacks, or if
  all of them do, with just the same lines. That holds for full builds too (rule 21).

### A warning that an unchanged platform gave
- It may move only if another platform that gave it reports one with its message and source. It's then
  matched like any other, and moves for all its platforms. Otherwise it's *pinned*, and excuses only
  a warning at its own spot.
- If it's pinned but doesn't come last, a warning at its spot is that same one, unless a closer match
  is left over. Then the closer one has moved there, and the list keeps both.
- If it comes last, one line on a side differs from two, and from none.
- It hasn't moved if its other platforms all report it at its own spot, with nothing different but
  that some of its nearest lines are missing, or the outer end of one.
- If it's left over, it takes the one at its own spot from a closer match even if their lines differ,
  so long as one of its own platforms reports that one. But if both have lines, and the nearest two
  differ on each side, a match that shares both sides keeps it.
- When it's also reported, its accepted surrounding lines may add to the reported ones, as a later
  platform's may.

### Retired platforms
- A retired platform's warnings follow declared renames. They can't be fixed until it reports again or
  is forgotten.
- Once it's listed again, its warnings may excuse anyone's. So one that was fixed while it was away
  can come back free, in the first change that's merged after its return. Forgetting it first prevents
  that.
- A platform that's listed again is newly added only if it was forgotten, or a change was merged
  without it.
- Forgetting a platform again, or an unknown one, removes 0, unless it gets 409 as any other would.

### Data from earlier releases
- On a base that can't say who built it, no platform may say `unchanged`, and `GET /bases` shows no
  `platforms`. Forgetting gets 409 while that base is the head.
- A list that was saved with fewer surrounding lines gains them at the next merge, from that change's
  reports.
- A list may have one warning twice, at two platforms' columns. The extra one counts as fixed in a
  change that both build, unless it excuses an alike new warning, as any fixed warning may.
- A release from before January 2027 kept just one of two messages at a spot, if they differed only in
  what looked like files or line numbers. Against its list, the other is new.
