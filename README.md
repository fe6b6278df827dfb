# Shrinking Warning Allowance

This is an HTTP service for a codebase that has more compiler warnings than anyone can fix at once.
It lets the old warnings stay, and refuses changes that add too many new ones. Whenever someone fixes
a warning, it lowers the number that's allowed, so the total shrinks over time.

## How it works

Three kinds of caller use the service. A *maintainer* sets it up. A *builder* is a build machine,
which sends it warnings. A *contributor* writes code, and may look only at their own changes.

A *change* is one proposed commit. Each *platform*, such as a compiler on one operating system,
builds the change and sends a *report* of all the warnings that it gave. A maintainer starts things
off by *adopting* one change, whose warnings become the *accepted list*.

Each later change is compared with that list. An accepted warning *excuses* a reported one when the
service takes them for the same warning, even if its line has shifted or its file has been renamed.
The change *introduces* the reported warnings that nothing excuses, and *fixes* the accepted ones
that are gone.

The code is divided into *modules*, and each has an *allowance*, which is the most warnings that it
may have. That starts as the warnings that it inherits, plus any *spare places* that a maintainer
gave it. The unused part is its *room*. Each module is *charged* with the warnings that a change
introduces there, and the change's *verdict* is that it passes if they all fit in their module's room.
It can then be *merged*, which updates the list and lowers the allowances by its fixes.

Only a maintainer can raise an allowance, by granting a *waiver*, which expires. Any warnings that are
then over the allowance are *overdue*.

The adoption and each merge make a *base*, which is a commit that changes can be built on. The latest
base is the *head*. A change is compared with its own base, but can be merged only if that's the head.

## Running it

Build the service and start it. `MAINTAINER_TOKENS` is a comma-separated list of `name:token`.

```
stet build
MAINTAINER_TOKENS=mia:choose-a-long-random-token tmp/main
```

It listens on 127.0.0.1:8080, and keeps its data in the folder `data`. You can change those by
setting `HOST`, `PORT` and `DATA`. If callers reach it by a public name, list that in `HOSTS`.

Run the rest in another terminal. This helper sends a request as the maintainer, unless it's given
another token, and prints the reply and its status. Only the replies that matter are shown below, and
long ones are wrapped.

```sh
api() {
  curl -s -w ' %{http_code}\n' -X "$1" "127.0.0.1:8080$2" --json "${3-}" \
    -H "Authorization: Bearer ${4-choose-a-long-random-token}"
}
```

**First, adopt the warnings that the code has today.** There's one platform here, and one module,
which has two warnings and one spare place. The service adds the module `other`, for any files that no
module lists.

```sh
api PUT /platforms/linux
api PUT /modules/blas '{"paths": ["src/blas"], "spare": 1}'
api PUT /changes/first '{"author": "mia", "commit": "a1"}'
api PUT /changes/first/reports/linux '{"status": "built", "warnings": [
  {"file": "src/blas/dot.c", "line": 12, "message": "unused i", "source": "int i;"},
  {"file": "src/blas/dot.c", "line": 30, "message": "unused j", "source": "int j;"}]}'
api POST /changes/first/adopt
api GET /modules
```
```text
{"modules":[{"name":"blas","paths":["src/blas"],
  "warnings":2,"allowance":3,"room":1,"overdue":0,"waivers":[]},
  {"name":"other","paths":[],"warnings":0,"allowance":0,"room":0,"overdue":0,"waivers":[]}]} 200
```

**Then report on each push.** Ann is a contributor, and gets a token of her own. Her change renames
the file, shifts both old warnings and adds two more. It's refused, because there's room for only
one, and she's shown just the two that she introduced.

```sh
ann=$(api POST /tokens '{"name": "ann", "role": "contributor"}' | sed 's/.*"token":"\([^"]*\)".*/\1/')
api PUT /changes/pr7-b2 '{"author": "ann", "base": "a1", "commit": "b2",
  "renames": [{"from": "src/blas/dot.c", "to": "src/blas/ddot.c"}]}'
api PUT /changes/pr7-b2/reports/linux '{"status": "built", "warnings": [
  {"file": "src/blas/ddot.c", "line": 5, "message": "unused x", "source": "int x;"},
  {"file": "src/blas/ddot.c", "line": 6, "message": "unused y", "source": "int y;"},
  {"file": "src/blas/ddot.c", "line": 22, "message": "unused i", "source": "int i;"},
  {"file": "src/blas/ddot.c", "line": 40, "message": "unused j", "source": "int j;"}]}'
api GET /changes/pr7-b2 '' "$ann"
```
```text
{"id":"pr7-b2","author":"ann","base":"a1","commit":"b2","status":"refused","behind_by":0,
  "platforms":{"linux":"built"},
  "charges":[{"module":"blas","introduced":2,"fixed":0,"room":1,"fits":false}],
  "introduced":[
    {"file":"src/blas/ddot.c","line":5,"message":"unused x","source":"int x;",
      "platforms":["linux"],"module":"blas"},
    {"file":"src/blas/ddot.c","line":6,"message":"unused y","source":"int y;",
      "platforms":["linux"],"module":"blas"}],
  "withheld":0} 200
```

The service won't merge it.

```sh
api POST /changes/pr7-b2/merge '{"commit": "b2"}'
```
```text
{"error":"over_allowance","message":"A module has no room for the new warnings."} 409
```

Ann removes both, and fixes the old warning about `j` too. Each push is a new change, so the builder
withdraws the old one. The new one passes.

```sh
api DELETE /changes/pr7-b2
api PUT /changes/pr7-c3 '{"author": "ann", "base": "a1", "commit": "c3",
  "renames": [{"from": "src/blas/dot.c", "to": "src/blas/ddot.c"}]}'
api PUT /changes/pr7-c3/reports/linux '{"status": "built", "warnings": [
  {"file": "src/blas/ddot.c", "line": 20, "message": "unused i", "source": "int i;"}]}'
api GET /changes/pr7-c3 '' "$ann"
```
```text
{"id":"pr7-c3","author":"ann","base":"a1","commit":"c3","status":"passed","behind_by":0,
  "platforms":{"linux":"built"},
  "charges":[{"module":"blas","introduced":0,"fixed":1,"room":1,"fits":true}],
  "introduced":[],"withheld":0} 200
```

**Last, merge the change.** Her fix lowers the allowance from 3 to 2.

```sh
api POST /changes/pr7-c3/merge '{"commit": "c3"}'
api GET /modules
```
```text
{"modules":[{"name":"blas","paths":["src/blas"],
  "warnings":1,"allowance":2,"room":1,"overdue":0,"waivers":[]},
  {"name":"other","paths":[],"warnings":0,"allowance":0,"room":0,"overdue":0,"waivers":[]}]} 200
```

The example is kept short. In real use, each builder has a token of its own, and sends the ten lines
of code on each side of every warning, so that the service can tell a warning from its copies.

## What's proved, and what's only tested

A proof covers every input, while a test covers only those that it tries. These are proved:

- A change has no verdict while any platform's report is missing or says that its build failed.
- Each accepted warning excuses at most one reported warning. None is called fixed while a warning
  that it may have moved to is called new.
- A change is merged only if it's on the head and each module has room for what it introduces.
- Each merged fix lowers its module's allowance by one, unless it clears an overdue warning. After the
  adoption, an allowance rises only by a maintainer's waiver.
- A contributor is shown only their own changes, and only warnings that those changes introduce.

The rest is only tested. That includes deciding whether two messages or two lines of code are the
same, choosing which of several alike warnings is the new one, finding a file's module, signing in,
reading requests and writing replies, and surviving races and crashes.

Nothing can check that a builder tells the truth, so the service has to trust it. The last two
sections of this page say exactly what's proved and what's tested.

## Routes

Callers send a bearer token. A maintainer may do all that a builder may. A field that ends in `?` may
be left out, and the sections below explain the fields and statuses that haven't come up yet.

| Route | Who | What it does |
|-|-|-|
| `POST /tokens` `{name, role}` | maintainer | Issues a token for a `builder` or a `contributor`, and shows it once |
| `GET /tokens`, `DELETE /tokens/:name` | maintainer | Lists the holders, or revokes one's token |
| `PUT` or `DELETE /platforms/:name` | maintainer | Adds a platform that has to report on every change, or *retires* it, so that it no longer has to |
| `POST /platforms/:name/forget` | maintainer | *Forgets* a retired platform, which takes it off the accepted list, and says how many warnings that `removed` |
| `PUT /modules/:name` `{paths, spare?}` | maintainer | Sets a module's folders and files, and before the adoption its spare places |
| `POST /modules/:name/waivers` `{count, expires, reason}` | maintainer | Raises an allowance until an RFC 3339 time |
| `DELETE /modules/:name/waivers/:id` | maintainer | Removes a waiver |
| `POST /changes/:id/adopt` | maintainer | Accepts the first change's warnings, once |
| `PUT /changes/:id` `{author, base?, commit, renames?}` | builder | Opens a change on a base. A rename is `{from, to}` |
| `PUT /changes/:id/reports/:platform` `{status, warnings?}` | builder | Reports `built`, with all of a full build's warnings, or `failed` or `unchanged` |
| `POST /changes/:id/merge` `{commit}` | builder | Merges a change that passes on the head. `commit` names the new head |
| `DELETE /changes/:id` | builder | Withdraws a change |
| `GET /platforms`, `GET /modules` | builder | Lists them, with each module's `warnings`, `allowance`, `room` and `overdue` |
| `GET /bases` | builder | Lists the bases, newest first, each with its `commit`, the `platforms` that built it and its `open` changes |
| `GET /warnings?from=&limit=` | builder | Shows the `head` commit and the accepted list, `limit` files at a time |
| `GET /changes/:id` | builder, or its author | Shows its `status`, its `charges` and the warnings that it `introduced` |

## The rules in detail

NOTES.md has the rules that must always hold, and the finest points of those below.

### A change's status

A change is `waiting` until every platform has built it or said `unchanged`. It's then `passed` or
`refused`, or `ready` if it's the first. A platform's latest report replaces its earlier one, even if
it says `failed`. A `failed` report is taken whatever its `warnings` holds, if the request is valid
JSON within the size limit.

While a change is open, `behind_by` counts the merges since its base. One that would pass is `behind`
if it isn't on the head, and merging it gets 409 until it's rebuilt on the head under a new id. This
one is built on `a1`, so it still has the warning about `j`, and isn't charged for that.

```sh
api PUT /changes/pr8-d4 '{"author": "bo", "base": "a1", "commit": "d4"}'
api PUT /changes/pr8-d4/reports/linux '{"status": "built", "warnings": [
  {"file": "src/blas/dot.c", "line": 12, "message": "unused i", "source": "int i;"},
  {"file": "src/blas/dot.c", "line": 30, "message": "unused j", "source": "int j;"}]}'
api GET /changes/pr8-d4
```
```text
{"id":"pr8-d4","author":"bo","base":"a1","commit":"d4","status":"behind","behind_by":1,
  "platforms":{"linux":"built"},"charges":[],"introduced":[],"withheld":0} 200
```

A change *lands* when it's `merged` or `adopted`. Otherwise it ends as `withdrawn`, or as `stale` if
another was adopted or it has fallen too far behind (see "Limits").

### Recognizing a warning

A warning is `{file, line, column?, message, source, before?, after?}`. `file` is relative to the
repository, `source` is the line that it points at, and `before` and `after` are the lines on each
side. Its *spot* is its file, line, message and source.

**A warning has moved** if an accepted one has the same message and source, and is either in the same
file (after `renames`) or has the same two lines of code above it or below it. Spacing in code is
ignored, and so are the file names and line numbers in a message.

Compilers count a tab's columns differently, so **columns tell warnings apart only within one
platform's report.** That includes a column that a message names. Where warnings differ in nothing
else, there are as many as the most that any one platform gives. They're joined in column order, with
a missing column first, and each shows the column from its first platform by name.

Where several platforms give a warning, they're taken by name. On each side, a later platform's lines
replace those so far if they agree with them, counting outward, and go further. So it's enough for
one platform to send the lines.

**Among copies,** the service first excuses as many warnings as it can. Which are new and which were
fixed is then settled by preferring the closer pair of an accepted warning and a current one:

1. The pair with more in common, of the file and the two nearest lines on each side.
2. If that ties, the pair whose lines above agree furthest, counting outward from the warning until
   they differ or either runs out. If that ties, the same below. Up to ten lines of code count on
   each side, and spacing and blank lines are ignored.
3. If that ties too, line numbers decide, then having the same message, then being given by a
   platform that built the base, and then order.

So **a builder should send ten lines of code on each side,** not counting blank ones, or as many as
the file has.

### Skipping a build

If a change doesn't affect a platform, its builder can say so in place of building.

```sh
api PUT /changes/pr9-e5 '{"author": "ann", "base": "c3", "commit": "e5"}'
api PUT /changes/pr9-e5/reports/linux '{"status": "unchanged"}'
api GET /changes/pr9-e5
```
```text
{"id":"pr9-e5","author":"ann","base":"c3","commit":"e5","status":"passed","behind_by":0,
  "platforms":{"linux":"unchanged"},"charges":[],"introduced":[],"withheld":0} 200
```

An *unchanged* platform still gives the warnings that it gave on the change's own base, after the
declared renames, and no others. So the change fixes none of them. After its merge they stay on the
list under the platform's name, and the platform counts as having built the new base. Any number of
platforms may be unchanged.

The report gets 400 if it comes with `warnings`, even an empty list. Unless the platform built the
change's base, it gets 409 `needs_build`, and any earlier report stays. So a first change needs a real
build, and so does a platform that has just been added.

An accepted warning that an unchanged platform gave, and no platform that built the change gave,
*comes last.* All the others are matched without it. It may then excuse only a warning at its own spot
that would otherwise be new, and not if both have surrounding lines whose nearest two differ above and
also differ below. Otherwise it stays on the list separately, even if another warning shares its line.
This outranks excusing as many as possible.

### Adding and replacing platforms

A platform is *listed* from when it's added until it's retired. It's *newly added* while it's listed
but didn't build the head, or for a change, that change's base. It has no adoption of its own, so its
old warnings are charged to every change on such a base.

Nobody can tell whose those are, so an introduced warning that only newly added platforms give is
*withheld* from the contributor, even after the merge. Their reply counts such warnings in `withheld`,
and its `charges` still include them. Builders and maintainers see them all.

**To add one,** a maintainer merges a change of their own under a waiver:

1. `PUT /platforms/mac`. Open changes now wait for it too.
2. Open a change that edits nothing, and have every platform report on it.
3. Read its `charges`, and grant each module that doesn't fit a waiver for `introduced` less `room`,
   plus any `overdue` in `GET /modules`.
4. Merge it. Warnings that are still over the allowance when the waiver expires are overdue.

**To replace one,** let its successor inherit its warnings before you forget it:

1. `PUT /platforms/gcc14`, and `DELETE /platforms/gcc12`.
2. Merge a change of your own, as above. Only the warnings that match no accepted one are charged.
3. `POST /platforms/gcc12/forget`. Until then, fixing a warning that gcc12 gave lowers nothing. It
   gets 409 while gcc12 is listed, no platform is, or any is newly added. It can't be undone.

## Limits

### Sizes

- A change's reports may have 200,000 warnings and 32 MiB of text together, not counting lines beyond
  the two nearest on each side. More gets 413.
- One request may have 16 MiB, and a report can't be sent in parts. So with ten lines on each side,
  one report holds about 16,000 warnings.
- An `unchanged` report adds nothing toward those limits. So with skipped builds the accepted list can
  outgrow 200,000 warnings, and a change that every platform builds then gets 413.
- The latest 20 bases are kept, and a change goes stale when its base is dropped.
- There may be 1,000 open changes, and 100 of them may be on earlier bases than the head. A merge
  makes any excess stale, taking the oldest base first and then ids in byte order.
- There may be 16 platforms, 10,000 tokens and 200 waivers in each module. There may be 1,000 modules
  besides `other`.
- Names and ids are 1 to 100 letters, digits or any of `. _ - + @`.

### Reports and renames

- The service has to trust a builder that says `built` to have sent all of its warnings.
- A `failed` report with an unknown field gets 400, and the platform's earlier report stands.
- Retiring a platform drops its reports on open changes. If it's listed again, it has to report again.
- A rename has to name a file. A rename of a folder is accepted, and does nothing.
- A rename has to be declared if the list has surrounding lines that no platform now sends, or the
  reverse. Only the nearest two lines matter for that, and one side that matches will do.

### Alike warnings

- Copies that are alike in all ten lines on each side can be mixed up.
- In twin files, such as a routine in single and in double precision, a fix in one can excuse a new
  look-alike in the other, even in another module.
- Alike warnings that two platforms give in different places on one line count once.
- While a platform is newly added, an edit beside an old warning can show that warning to the
  contributor as introduced, in place of that platform's copy of it.

### Skipped builds

The service has to trust a builder that says `unchanged`. If the builder is wrong, the difference is
charged or credited to the next change that the platform builds.

Even if it's right, **the verdict may differ from that of a full build,** since the reports can't tell
a shifted warning from a copy. An unchanged platform's warning may stay on the list, and also excuse
another platform's with the same message and source. So where lines have shifted, a new warning can
pass, a fix can be missed or made up, and the list can hold one warning twice. Say that mac is
unchanged, and linux builds.

- If both gave a warning, and linux now reports it on another line, it's taken to have moved. If it
  was a copy, the next change that both build is charged with it.
- If only mac gave it, linux's is charged as a copy, though it may be the same one on a shifted line.
  A real build on mac settles that.
- If both gave it, and a fix edits the lines around it so that it looks more like a copy that's gone
  than like itself, the reports are those of a real move. The fix may then be missed.
- If both gave it, it doesn't come last, even if linux now gives none like it. So it can excuse
  another warning that has shifted onto its spot, which frees the accepted one that really moved to
  excuse a new one.

## Measurements

Merging 200,000 warnings takes 5 to 10 seconds and 1.5 GB, with or without skipped builds, and merging
5,000 takes under 0.1 seconds. If all 200,000 are alike and some are a retired platform's, a verdict
has been measured at up to 10 seconds, or 2.2 GB.

An earlier base keeps only the files that changed after it, and shares any warning that changed by
nothing but its line. These were measured with 50,000 warnings in 5,000 files, and 19 merges that
each shift the lines of 100 files. A verdict on the head took 0.2 to 0.5 seconds.

| Bases | Memory at rest | At its peak | A verdict on the oldest, against one on the head |
|-|-|-|-|
| 1 | 66 MB | 250 MB | |
| 20 | 84 MB | 320 MB | 1.1 to 1.4 times as long |
| 20, where those 100 files have half of the warnings | 103 MB | 345 MB | 1.1 to 1.3 times as long |

A warning whose file, message, platforms or surrounding lines change is kept whole. After 19 merges
that each renamed all of 200,000 files, the service took 4.5 GB, a verdict on the oldest base took 9
seconds, and a restart took 30.

## Exactly what's proved

The proofs are about calls that return, and they trust the library that stores the data. *Older data*
below is what an earlier release saved, before the service recorded which platforms built a base.

**A verdict** is worked out from the stored reports and the list of the change's own base.
- There is one exactly when every listed platform has reported a finished build, or built the base and
  says `unchanged`. A build that failed or sent no list is never taken for either.
- Joining the builds' reports drops no warning, counts none twice and makes none up. Two are taken for
  one exactly when they're at the same spot, and have the same position there in their own reports'
  column order. The same spot has the same file and line, and the same message unless that has a
  slash, a backslash or a digit. That just folders and columns may then differ is only tested.
- Each reported warning is either introduced, or excused by an accepted one that it may have moved
  from. No accepted warning excuses two reported ones, and none is left unused while one that it could
  excuse is introduced. When the service swaps pairs to excuse more, it checks at run time that each
  new pair is a move.
- An accepted warning that only retired platforms gave can excuse only one that a newly added
  platform gives. On older data that can't say who built the base, every platform counts as that.
- An unchanged platform's warning excuses only one at its own spot, unless another platform that gave
  it reports one with its message and source, in any file.
- One that comes last excuses none whose lines differ as above, and none that a leftover accepted
  warning may have moved to. That the others are matched just as they'd be without it is only tested.
- An accepted warning counts as fixed exactly when it excuses nothing and each platform that gave it
  has built the change. So none that an unchanged platform gave is fixed.
- If every platform says `unchanged`, the change introduces nothing, has no charges and passes.
- A change passes exactly when each module has room for the warnings that it introduces. A waiver
  counts for nothing once it has expired.

An unchanged platform's warnings don't count as reported above. So it isn't proved that a skipped
build gets the verdict of a full one, and "Limits" says where it doesn't.

**A merge** settles the verdict.
- It's refused exactly when the change isn't open on the head with a passing verdict, and then changes
  nothing. Otherwise it makes a new base.
- Each fix in its verdict lowers the module's allowance by one, now and at every later time, unless it
  clears a warning that would be overdue by then.
- Every reported warning is on the list afterward, as it is after the adoption.
- A platform that didn't build the change has at least as many accepted warnings as before. Each that
  an unchanged platform gave is still listed under its name, in the same module, though perhaps moved.
- Unless a platform is newly added, a warning that only retired ones gave changes by nothing but a
  declared rename.
- If every platform says `unchanged`, no allowance or waiver changes.

**Other open changes** are all made stale by the adoption. A merge leaves each as it was, with its
reports, or else makes it stale, and leaves none open on the base that it drops. One that stays open
introduces the same warnings, has the same ones withheld, and has as many fixes in each module.

**Forgetting** is refused, and changes nothing, exactly when the platform is listed, none is, or any
is newly added. Otherwise it takes the platform off each accepted warning, and removes and counts just
those that no other platform gave. They settle their modules as merged fixes do, so it never raises
an allowance or makes room, now or later. Changes and their reports stay as they are, and the platform
no longer counts as having built the head.

**Every route** keeps these rules, including any route that's added later. They're also checked each
time that the service saves anything.
- After the adoption, the list is never started again, and an allowance rises only by a waiver and
  only for a maintainer. That covers every later time, so nobody else can put off an expiry.
- After the adoption, a module's warnings grow only within its allowance, and a fix never makes room,
  now or at any later time.
- A merge fits the room of each module that it charges, lowers its present allowance as above, and
  doesn't raise it for any later time.
- Each module's count of warnings changes by as much as its share of the accepted list.
- A change lands only if every platform has built it, or built its base and says `unchanged`. The
  adoption leaves no other open.
- Only an open change on the head is merged, and that makes a new base. An open change keeps its base.
- Each earlier base that's kept has the commit, platforms and warnings that it last had as the head.
  This one is proved, but isn't checked as the service runs.
- The accepted list changes only when an open change lands, or by forgetting one platform as above,
  which adds and rewrites no warning. This doesn't say which warnings a landing puts on the list. What
  is said of that above is proved only of today's merge and adoption.

**A contributor** has just one route.
- They're shown a change exactly when they're its author.
- They see just the warnings that its verdict calls introduced, which all come from its own reports.
- Those that only newly added platforms gave are withheld, before and after the merge, but are still
  counted and charged. Nothing else is withheld, and nothing at all from a builder or a maintainer, or
  where older data can't say who built the base.
- Someone else's change and its reports make no difference to their reply or refusal. But what others
  have merged decides their verdict and room. Others' open changes also count toward the limit of 100
  on earlier bases, so they may decide whether a merge makes a contributor's change stale.

That proof says nothing of timing, and trusts the handler to pass the real caller. `package.stet` keeps
the other routes from admitting a contributor or a stranger.

## Exactly what's only tested

- Tests check how messages, source lines, paths and surrounding lines are made comparable. The proofs
  use the same functions for that as the code does, so they wouldn't notice a mistake in one.
- They check that no other pairing excuses more warnings in a full build, with or without the lines
  beyond the nearest two, and which of several copies is called new or fixed.
- They check that indentation never alters a change's charges, and which platform's column is shown.
- They check that a change which only takes warnings away has the same charges whether or not an
  unaffected platform builds it. Rule 21 in NOTES.md says where that stops.
- They check which module a file belongs to, and which listed platforms an accepted warning is said to
  come from.
- They check whose surrounding lines a warning keeps when several builds report it. It's proved that
  each side's lines are from one of them.
- They check where an unchanged platform's warnings are after a merge and which lines they keep, that
  it gains no others, and when its report gets `needs_build`.
- They check that a change which edits nothing shows its author none of a new platform's copies or
  their originals, where the platforms send the same lines.
- They check which base a new change takes, the limits on open changes and waivers, that a merge makes
  no more changes stale than it has to and which it picks, `behind_by` and `GET /bases`.
- They check signing in, which routes need a maintainer, and reading requests and writing replies,
  including the charges that are shown.
- They check that the routes accept what they should without a panic, including races, crashes, a
  failing disk and older data. Random histories are compared with a plain model, and generated
  requests are sent both before and after the adoption.

To check it all, run `stet prove --thorough`, and then `stet test --thorough --scripts`.
