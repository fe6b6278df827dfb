# Shrinking Warning Allowance

An HTTP service that lets an old codebase keep its compiler warnings while it refuses new ones.
Build machines report each proposed change's warnings. The service finds the accepted ones among
them, wherever they have moved, and charges the rest against their module's allowance.

## Running it

    stet build
    MAINTAINER_TOKENS=mia:[REDACTED] tmp/main

`MAINTAINER_TOKENS` is a comma-separated list of `name:token`. `HOST` (127.0.0.1), `PORT` (8080),
`HOSTS` (its public names) and `DATA` (the folder `data`) are optional.

A maintainer names the platforms and modules, and adopts one full build as the accepted list:

    api() { curl -s -w '\n' -X "$1" "127.0.0.1:8080$2" --json "$3" -H 'Authorization: Bearer [REDACTED]'; }
    api PUT /platforms/linux ''
    api PUT /modules/blas '{"paths": ["src/blas"], "spare": 1}'
    api PUT /changes/first '{"author": "mia", "commit": "a1"}'
    api PUT /changes/first/reports/linux '{"status": "built", "warnings": [
      {"file": "src/blas/dot.c", "line": 12, "message": "unused i", "source": "int i;", "before": ["{"], "after": ["s = 0;"]},
      {"file": "src/blas/dot.c", "line": 30, "message": "unused j", "source": "int j;"}]}'
    api POST /changes/first/adopt ''

Then each push is a change. This one renames the file and fixes a warning, so it passes, and merging
it lowers the allowance from 3 to 2:

    api PUT /changes/pr7-b2 '{"author": "ann", "base": "a1", "commit": "b2"}'
    api PUT /changes/pr7-b2/reports/linux '{"status": "built", "warnings": [
      {"file": "src/blas/ddot.c", "line": 40, "message": "unused i", "source": "int i;", "before": ["{"], "after": ["s = 0;"]}]}'
    api GET /changes/pr7-b2 ''
    api POST /changes/pr7-b2/merge '{"commit": "b2"}'
    api GET /modules ''

A change that's built on `a1` is now one merge behind, whether it was opened before that merge or
after. This one still has the warning about `j`, but is only charged with `k`. Its status is `behind`,
so merging it gets 409 until it's rebuilt on `b2` under a new id:

    api PUT /changes/pr8-c3 '{"author": "bo", "base": "a1", "commit": "c3"}'
    api PUT /changes/pr8-c3/reports/linux '{"status": "built", "warnings": [
      {"file": "src/blas/dot.c", "line": 12, "message": "unused i", "source": "int i;"},
      {"file": "src/blas/dot.c", "line": 30, "message": "unused j", "source": "int j;"},
      {"file": "src/blas/axpy.c", "line": 5, "message": "unused k", "source": "int k;"}]}'
    api GET /changes/pr8-c3 ''
    api GET /bases ''
    api DELETE /changes/pr8-c3 ''
    api PUT /changes/pr8-d4 '{"author": "bo", "base": "b2", "commit": "d4"}'
    api PUT /changes/pr8-d4/reports/linux '{"status": "built", "warnings": [
      {"file": "src/blas/ddot.c", "line": 40, "message": "unused i", "source": "int i;"},
      {"file": "src/blas/axpy.c", "line": 5, "message": "unused k", "source": "int k;"}]}'
    api POST /changes/pr8-d4/merge '{"commit": "d4"}'

## Routes

Callers send a bearer token. A maintainer may do all that a builder may.

| Route | Who | What it does |
|-|-|-|
| `POST /tokens` `{name, role}` | maintainer | Issues a token for a `builder` or a `contributor`, and shows it once |
| `GET /tokens`, `DELETE /tokens/:name` | maintainer | Lists the holders, or revokes one's token |
| `PUT` or `DELETE /platforms/:name` | maintainer | Adds or retires a platform that has to build every change |
| `POST /platforms/:name/forget` | maintainer | Takes a retired platform off the accepted list, and says how many warnings that `removed` |
| `PUT /modules/:name` `{paths, spare?}` | maintainer | Sets a module's folders and files, and before the adoption its spare places |
| `POST /modules/:name/waivers` `{count, expires, reason}` | maintainer | Raises an allowance until an RFC 3339 time |
| `DELETE /modules/:name/waivers/:id` | maintainer | Removes a waiver |
| `POST /changes/:id/adopt` | maintainer | Accepts the first change's warnings, once |
| `PUT /changes/:id` `{author, base?, commit, renames?}` | builder | Opens a change on any kept base. A rename is `{from, to}` |
| `PUT /changes/:id/reports/:platform` `{status, warnings?}` | builder | Reports `built`, with all of a full build's warnings, or `failed` or `unchanged` |
| `POST /changes/:id/merge` `{commit}` | builder | Merges a change that passes on the head. `commit` names the new head |
| `DELETE /changes/:id` | builder | Withdraws a change |
| `GET /platforms`, `GET /modules` | builder | Lists them, with each module's `warnings`, `allowance`, `room` and `overdue` |
| `GET /bases` | builder | Lists the kept bases, newest first, each with its `commit`, the `platforms` that built it and its `open` changes |
| `GET /warnings?from=&limit=` | builder | Shows the `head` commit and the accepted list, `limit` files at a time |
| `GET /changes/:id` | builder, or its author | Shows its `status`, its `charges`, the warnings that it `introduced`, and how many of those are `withheld` from this caller |

A change is `waiting` until every platform has built it or said `unchanged`, and then `passed` or
`refused`, or `ready` if it's the first. It ends as `merged`, `adopted`, `withdrawn` or `stale`. A
`failed` report is taken whatever its `warnings` holds, if the request is valid JSON within the size
limit.

The adoption and each merge make a *base*. The latest is the *head*, and the latest 20 are kept. A
change is compared with its own base, and while it's open, `behind_by` counts the merges since. One
that would pass is `behind` if it isn't on the head, and **only a change on the head can be merged.**
A change goes stale when its base is no longer kept. At most 100 may be open on earlier bases, and a
merge makes any excess stale, taking the oldest base first and then ids in byte order.

A warning is `{file, line, column?, message, source, before?, after?}`. `file` is relative to the
repository, `source` is the line that it points at, and `before` and `after` are the lines on each
side. **It has moved** if an accepted warning has the same message and source, and is either in the
same file (after `renames`) or has the same two lines of code above it or below it. Spacing in code
is ignored, and so are the file names and line numbers in a message, as NOTES.md defines them.

Compilers count a tab's columns differently, so **columns tell warnings apart only within one
platform's report.** That includes a column that a message names. Where warnings differ in nothing
else, there are as many as the most that any one platform gives. They're joined in column order, with
a missing column first, and each shows the column from its first platform by name. So **alike warnings
that two platforms give in different places on one line count once.** If older data has such a warning
twice, the extra one counts as fixed in a change that both platforms build.

Where several platforms give a warning, they're taken by name. On each side, a later platform's lines
replace those so far if they agree with them, counting outward, and go further. So one platform's
lines are enough. But **a rename has to be declared if the list has lines that no platform now sends,
or the reverse.** Only the nearest two lines matter for that, and one side that matches will do.

**Among copies,** the service first excuses as many warnings as it can. Which are new and which were
fixed is then settled by preferring the closer pair of an accepted warning and a current one:

1. The pair with more in common, of the file and the two nearest lines on each side.
2. If that ties, the pair whose lines above agree furthest, counting outward from the warning until
   they differ or either runs out. If that ties, the same below. Up to ten lines of code count on
   each side, and spacing and blank lines are ignored.
3. If that ties too, line numbers decide, then having the same message, then being given by a
   platform that built the base, and then order.

So **a builder should send ten lines of code on each side,** not counting blank ones, or as many as
the file has. Copies that are alike in all of those lines can still be mixed up. A list that was
saved with fewer lines gains them at the next merge, from that change's reports.

A change's reports may have 200,000 warnings and 32 MiB of text together, not counting lines beyond
the two nearest on each side. One request may have 16 MiB in all. Merging that many takes 5 to 10
seconds and 1.5 GB, and merging 5,000 takes under 0.1 seconds. If all 200,000 are alike and some are
a retired platform's, a verdict has been measured at up to 10 seconds, or 2.2 GB.

An earlier base keeps only the files that changed after it, and shares any warning that changed by
nothing but its line. These were measured with 50,000 warnings in 5,000 files, and 19 merges that
each shift the lines of 100 files. A verdict on the head took 0.2 to 0.5 seconds.

| Bases | Memory at rest | At its peak | A verdict on the oldest, against one on the head |
|-|-|-|-|
| 1 | 66 MB | 250 MB | |
| 20 | 84 MB | 320 MB | 1.1 to 1.4 times as long |
| 20, where those 100 files have half of the warnings | 103 MB | 345 MB | 1.1 to 1.3 times as long |

A warning whose file, message, platforms or surrounding lines change is kept whole. After 19 merges
that each renamed all of 200,000 files, the service took 4.5 GB, a verdict on the oldest base took 9
seconds, and a restart took 30.

## Skipping a build

If a change doesn't affect a platform, its builder can say so in place of building:

    api PUT /changes/pr9-e5 '{"author": "ann", "base": "d4", "commit": "e5"}'
    api PUT /changes/pr9-e5/reports/linux '{"status": "unchanged"}'

That means the platform still gives the warnings that it gave on the change's own base, after the
declared renames, and no others. So the change fixes none of them. After its merge they stay on the
list under the platform's name, and the platform counts as having built the new base. Any number of
platforms may say it. Like any report it replaces the earlier one, and shows under `platforms`.

**The service has to trust a builder that sends it.** If the builder is wrong, the difference is
charged or credited to the next change that the platform builds.

It gets 400 if it comes with `warnings`, even an empty list. Unless the platform built the change's
base, it gets 409 `needs_build`, and any earlier report stays. So a first change and a newly added
platform both need a real build. It adds nothing toward the limits on a change's reports, so those
don't bound the accepted list. With 200,000 warnings, a merge takes about as long as with full builds.

An accepted warning that an unchanged platform gave, and no platform that built the change gave, *comes
last.* All the others are matched without it. It may then excuse only a warning at its own *spot* (its
file, line, message and source) that would otherwise be new, and not if both have surrounding lines
whose nearest two differ above and also differ below. Otherwise it stays on the list separately, even
if another warning shares its line. This outranks excusing as many as possible.

Skipping has limits, since the reports can't tell a shifted warning from a copy. Say that mac is
unchanged, and linux reports one of mac's warnings on another line:

- If both gave it, it's taken to have moved. If it was a copy, the next change that both build is
  charged with it.
- If only mac gave it, linux's is charged as a copy, though it may be the same one on a shifted line.
  A real build on mac settles that.

There are two more:

- If a fix edits the lines around a warning, so that it looks more like a copy that's gone than like
  itself, the reports are those of a real move. A skipped build may then be credited differently from
  a real one.
- A warning doesn't come last if a platform that built the change gave it too, even if that platform
  now gives none like it. So it can still free another accepted warning to excuse a new one.

## Adding and replacing platforms

A platform is *newly added* while it's listed but didn't build the head, or for a change, that
change's base. It has no adoption of its own, so its old warnings are charged to every change on such
a base. Nobody can tell whose they are, so an introduced warning that only newly added platforms give
is withheld from the contributor, even after the merge. Builders and maintainers see it.

**To add one,** a maintainer merges a change of their own under a waiver:

1. `PUT /platforms/mac`. Open changes now wait for it too.
2. Open a change that edits nothing, and have every platform report on it.
3. Read its `charges`, and grant each module that doesn't fit a waiver for `introduced` less `room`,
   plus any `overdue` in `GET /modules`.
4. Merge it. Warnings that are still over the allowance when the waiver expires are overdue.

**To replace one,** let its successor inherit its warnings before you forget it:

1. `PUT /platforms/gcc14`, and `DELETE /platforms/gcc12`.
2. Merge a change of your own, as above. Only the warnings that match no accepted one are charged.
3. `POST /platforms/gcc12/forget`. Until then, fixing a warning that gcc12 gave lowers nothing. It
   gets 409 while gcc12 is listed, no platform is, or any is newly added. It can't be undone.

## What's proved

The proofs are about calls that return, and they take the store's word for how its tables work.

An accepted warning *excuses* a reported one when the service takes them for the same warning. A
module's *room* is the unused part of its allowance, and any warnings over its allowance are *overdue*.
A change *lands* when it's merged or adopted.

**A verdict,** from the stored reports and the list of the change's own base:
- There is one exactly when every listed platform has reported a finished build, or built the base and
  says `unchanged`. A build that failed or sent no list is never taken for either.
- Joining the builds' reports drops no warning, counts none twice and makes none up. Two are taken for
  one exactly when they're at the same spot, and have the same position there in their own reports'
  column order. The same spot has the same file and line, and the same message unless that has a
  slash, a backslash or a digit. That just folders and columns may then differ is only tested.
- Each reported warning is either introduced, or excused by an accepted one that it may have moved
  from. No accepted warning excuses two reported ones, and none is left unused while one that it could
  excuse is introduced. When the service swaps pairs to excuse more, it checks at run time that each
  new pair is a move.
- An accepted warning that only retired platforms gave can excuse only one that a newly added
  platform gives. On older data that can't say who built the base, every platform counts as that.
- An unchanged platform's warning excuses only one at its own spot, unless another platform that gave
  it reports one with its message and source, in any file.
- One that comes last excuses none whose lines differ as above, and none that a leftover accepted
  warning may have moved to. That the others are matched just as they'd be without it is only tested.
- An accepted warning counts as fixed exactly when it excuses nothing and each platform that gave it
  has built the change. So none that an unchanged platform gave is fixed.
- If every platform says `unchanged`, the change introduces nothing, has no charges and passes.
- A change passes exactly when each module has room for the warnings that it introduces. A waiver
  counts for nothing once it has expired.

**When only some platforms say `unchanged`, the verdict may differ from that of a full build.** An
unchanged platform's warnings don't count as reported above, so one may stay on the list and also
excuse another platform's warning with the same message and source. Where lines have shifted, a new
warning can then pass, a fix can be missed or made up, and the list can hold one warning twice.

**A merge:**
- It's refused exactly when the change isn't open on the head with a passing verdict, and then changes
  nothing. Otherwise it makes a new base.
- Each fix in its verdict lowers the module's allowance by one, now and at every later time, unless it
  clears a warning that would be overdue by then.
- Every reported warning is on the list afterward, as it is after the adoption.
- A platform that didn't build the change has at least as many accepted warnings as before. Each that
  an unchanged platform gave is still listed under its name, in the same module, though perhaps moved.
- Unless a platform is newly added, a warning that only retired ones gave changes by nothing but a
  declared rename.
- If every platform says `unchanged`, no allowance or waiver changes.

**Other open changes** are all made stale by the adoption. A merge leaves each as it was, with its
reports, or else makes it stale, and leaves none open on the base that it drops. One that stays open
introduces the same warnings, has the same ones withheld, and has as many fixes in each module.

**Forgetting** is refused, and changes nothing, exactly when the platform is listed, none is, or any
is newly added. Otherwise it takes the platform off each accepted warning, and removes and counts just
those that no other platform gave. They settle their modules as merged fixes do, so it never raises
an allowance or makes room, now or later. Changes and their reports stay as they are, and the platform
no longer counts as having built the head.

**For every route,** including any that's added later, and also checked on every saved change:
- After the adoption, the list is never started again, and an allowance rises only by a waiver and
  only for a maintainer. That covers every later time, so nobody else can put off an expiry.
- After the adoption, a module's warnings grow only within its allowance, and a fix never makes room,
  now or at any later time.
- A merge fits the room of each module that it charges, lowers its present allowance as above, and
  doesn't raise it for any later time.
- Each module's count of warnings changes by as much as its share of the accepted list.
- A change lands only if every platform has built it, or built its base and says `unchanged`. The
  adoption leaves no other open.
- Only an open change on the head is merged, and that makes a new base. An open change keeps its base.
- Each earlier base that's kept has the commit, platforms and warnings that it last had as the head.
  This one is proved, but isn't checked as the service runs.
- The accepted list changes only when an open change lands, or by forgetting one platform as above,
  which adds and rewrites no warning. This doesn't say which warnings a landing puts on the list. What
  is said of that above is proved only of today's merge and adoption.

**A contributor:**
- They're shown a change exactly when they're its author.
- They see just the warnings that its verdict calls introduced, which all come from its own reports.
- Those that only newly added platforms gave are withheld, before and after the merge, but are still
  counted and charged. Nothing else is withheld, and nothing at all from a builder or a maintainer, or
  where older data can't say who built the base.
- Someone else's change and its reports make no difference to their reply or refusal. But what others
  have merged decides their verdict and room. Others' open changes also count toward the limit of 100
  on earlier bases, so they may decide whether a merge makes a contributor's change stale.

That proof says nothing of timing, and trusts the handler to pass the real caller. `package.stet` keeps
the other routes from admitting a contributor or a stranger.

## What's only tested

- Making messages, source lines, paths and context comparable. The proofs use the same functions for
  that as the code does, so they wouldn't notice a mistake in one.
- That no other pairing excuses more warnings in a full build, with or without further lines, and
  which of several copies is called new or fixed.
- That indentation never alters a change's charges, and which platform's column is shown.
- That a change which only takes warnings away has the same charges whether or not an unaffected
  platform builds it. NOTES.md says where that stops.
- Finding a file's module, and which listed platforms an accepted warning is said to come from.
- Whose surrounding lines a warning keeps when several builds report it. It's proved that each side's
  lines are from one of them.
- Where an unchanged platform's warnings are after a merge and which lines they keep, that it gains no
  others, and when its report gets `needs_build`.
- That a change which edits nothing shows its author none of a new platform's copies or their
  originals, where the platforms send the same lines.
- Which base a new change takes, the limits on open changes, that a merge makes no more changes stale
  than it has to and which it picks, `behind_by` and `GET /bases`.
- Signing in, which routes need a maintainer, and reading requests and writing replies, including
  the charges that are shown.
- That the routes accept what they should without a panic, including races, crashes, a failing disk
  and older data. Drawn histories are compared with a plain model, and generated requests are sent
  both before and after the adoption.

The service has to trust a builder that says `built` to have sent all of its warnings, and one that
says `unchanged` to be unaffected.
