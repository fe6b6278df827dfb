# Reviews

Bugs 1 to 4 and gaps 1, 3, 4 and 13 have since been fixed, and src/alike.tests has their cases.

## 2027-01-08, at 898e894

Two bugs, both where a platform says `unchanged`. None was found where every platform builds.

**Tried,** through the built server:
- 600 drawn histories of up to 25 edits on three platforms, against a toy compiler that knows which
  warning is which. They had full or skipped builds, and 0, 2, 4 or 10 lines on each side.
- A stranger, contributors and a builder on 17 routes, a repeated request, 20 merges at once, a waiver
  that expires before the merge, and expiries up to the year 9999.
- Broken JSON, odd paths and messages, paging, renames that swap, and 200,000 alike warnings.
- Five kills while busy, which lost nothing, and older data, a linked folder and a second server. A
  journal that's cut short is refused after a clean stop. After a kill, the store logs the torn end
  and opens with what's left.

Below, module m has the path `src` and no spare places. Every warning has the message `unused i` and
the source `int i;`. "a.c:10 (L)" is one at line 10 of `src/a.c`, with ten lines on each side.
Different letters share no lines, and a warning with no letter has no `before` or `after`.

### Bug 1. If the platform that sends the lines skips its build, a fix is lost and pays for a new warning

1. Adopt a list where linux gives a.c:10 and b.c:50, and mac gives a.c:10 (A). m has 2 warnings.
2. Fix b.c:50, so that linux gives just a.c:10, and mac says `unchanged`. Merge that.
3. Add a warning, so that linux gives a.c:10 and c.c:7, and mac says `unchanged`.

**Right:** step 2 has 1 fixed and lowers the allowance to 1, and step 3 is refused for c.c:7. SPEC.md
says that allowances fall when fixes are merged, and README.md that one platform's lines are enough.
The program gives just those answers if mac repeats its first report. No line has shifted, so none of
NOTES.md's open questions applies.

**Seen:** step 2 has no charges, and the allowance stays at 2. `GET /warnings` then has a.c:10 twice,
once for each platform. Step 3 passes with nothing introduced, and merges. If both platforms instead
build a change that edits nothing after step 2, that change is credited with the fix.

Where one platform sent no lines, 31 of 100 histories with skipped builds ended in a wrong verdict on
a change that only took a warning away. With full builds, none did.

### Bug 2. Once two platforms' warnings share a line on the list, a later change adds one free

1. Adopt a list where linux gives a.c:10 (L), and mac gives a.c:40 (M).
2. Add 30 lines above them, so that linux gives a.c:40 (L), and mac says `unchanged`. Merge that.
   The list keeps both at line 40, as NOTES.md says.
3. Add a warning, so that linux gives a.c:40 (L) and a.c:200 (N), and mac says `unchanged`.
4. Edit nothing. linux gives the same two, and mac builds and gives a.c:70 (M).

**Right:** step 3 is refused for a.c:200, as it is if mac builds (rules 2, 3 and 7). linux had one
warning, repeats it exactly, and adds another. This is near NOTES.md's third open question, but that
is about one change that both shifts and adds, and in step 3 nothing moves.

**Seen:** step 3 passes with nothing introduced, and merges. Step 4 is then refused, and its author is
blamed for mac's old a.c:70 (rules 1 and 6).

### Gaps for the owner to decide

These follow README.md and NOTES.md, but could hurt a user. In 1 to 4, the change passes. In 1 to 3 it
was then merged, and the next full build, which edited nothing, was refused for mac's old warning. A
module with no room then needs a waiver or a fix before it can merge any change that mac builds.

| | Accepted | The change, where mac says `unchanged` | Seen |
|-|-|-|-|
| 1 | mac: a.c:10 (M) | linux adds a.c:10 (N), which pushes mac's down | Not charged, though no surrounding line agrees |
| 2 | linux and mac: a.c:10 (A), linux: b.c:5 (B) | linux gives only b.c:5 (B), and win adds a.c:90 (N) | Not charged, and mac's warning is moved to line 90. Likewise if linux adds a.c:90 |
| 3 | linux: a.c:10, mac: a.c:40, with no lines or the same ones | linux's shifts to a.c:40 | 1 fixed, and the allowance falls for good, though nothing was fixed |
| 4 | linux: a.c:10 (L), mac: a.c:40 (M) | linux gives a.c:40 (L) and a.c:200 (N) | Not charged, though the lines tell all three apart |
| 5 | mac: a.c:10 (A) | linux starts to give it too, as a.c:12 (A) | Refused, until mac builds |

6. The list can outgrow the limit on a change's reports. Adopt 200,000 warnings, and add a platform
   with others under a waiver, while the first says `unchanged`. Any change that both have to build
   then gets 413. Skipping went on working up to 1,400,000 warnings, with merges of 5 s and 2.2 GB.
7. A rename of a folder, `src/d` to `src/e`, is accepted and does nothing. With `unchanged`, the
   warnings stay listed in `src/d`. README.md doesn't say that a rename has to name a file.
8. These gaps, which NOTES.md already gives as rules, are as it says. With no lines, a fix in one
   module excuses a new warning in another. A warning that was fixed while a platform was retired
   comes back free when that's listed again. `p.c` excuses `p.h` on `use(p);`. A move that changes
   `guard_12`, or a path before its space, is charged.

## 2027-01-08, second review, at 72d7469

Two more bugs, both with full builds. The code hasn't changed since the review above, so its two stand.

**Tried,** through the built server:
- Real warnings from gcc 12: about 900 in a copy of libstdc++'s headers, which were then shifted,
  re-indented, and moved to another folder with no declared rename. Only re-indenting went wrong.
- 300 drawn histories of 90 steps against a toy compiler, with no alike warnings. They added, retired,
  relisted and forgot platforms, and opened changes on earlier bases. Each began on bfebc83's build and
  was upgraded partway. 100 had skipped builds, though not beside a newly added platform, which runs
  into gap 5 above. Every verdict, withheld warning and list was right.
- Ties among copies, 22 ways to name a place in a message, and the extremes of lines and paths.
- Idempotency keys across callers, routes, a restart and a revoked token. Overdue warnings across a
  restart. A merge racing a failed report, a withdrawal and a new platform.
- 1,000 open changes of 15,000 warnings each (8 GB), where retiring a platform took 2 s. Up to 160,000
  alike warnings, tangled so as to need many trades, where a verdict took at most 6 s and a merge 12 s.

The module and the notation are as in the review above, and every platform builds.

### Bug 3. Changing a line's indentation makes its warning new, or counts as a fix

Compilers count a tab's columns differently. For `<tab>int i;`, gcc 12 says column 13, and one that
counts bytes says 6. Here mac is `gcc -fdiagnostics-column-unit=byte`, and linux is plain gcc.

1. Adopt a list where both give a.c:3, column 9, with `int i;` indented by four spaces. m has 1 warning.
2. Replace the spaces by a tab. linux gives column 13, and mac gives column 6. The line, the message
   and the surrounding lines are as before.

**Right:** it passes with no charges. Each platform had one warning, and has the same one. SPEC.md says
that a warning that merely moved is never new, and README.md that spacing in code is ignored.

**Seen:** it's refused, with mac's old warning as `introduced` (rules 1 and 6). In the other direction,
from the tab to spaces, the change has 1 fixed, and its merge lowers the allowance from 2 to 1.

On the libstdc++ headers, expanding the tabs was credited with 211 fixes, and took the allowance from
1,113 to 902. Indenting with tabs again was then refused for 254 warnings. Each platform reported
1,083 warnings every time. NOTES.md's rule that the column is part of a warning's spot allows two
entries for one warning, but nothing says that an edit of spacing alone may be charged or credited.

### Bug 4. Among copies, the one that kept its line can be shown as new, and the new one hidden

1. Adopt a.c:50 (A).
2. Edit the lines on both sides of it, and replace line 20 by a copy, so that nothing shifts. linux
   gives a.c:20 (N) and a.c:50 (X).

**Right:** a.c:20 is introduced. Both pairs share just the file, and no lines agree, so by README.md's
third rule for copies, "line numbers decide".

**Seen:** the contributor is shown a.c:50, which is the old one, and not a.c:20 (rule 6). The count is
right. It's the same with no edit beside the warning, if the list has no surrounding lines and the
report has them, or the reverse. If neither has any, a.c:20 is shown.

### More gaps for the owner to decide

9. Twin files, as in single and double precision, let an untouched warning pay for a new one. Adopt
   s.c:10 (A) in m, and d.c:10 (A) in another module. A change fixes the first, and adds d.c:90 (N).
   It passes with no charges, though neither module has room. Afterward d.c:10, which never moved, is
   charged to m. This follows from excusing as many as possible.
10. While a platform is newly added, a contributor can be shown an old warning. Adopt a.c:50 (A), and
    add win, which has always had a copy at a.c:90 with A's lines above it. A change that only edits
    the lines above a.c:50 shows its author a.c:50 as introduced, with `withheld` 0.
11. One platform can report only about 16,000 real warnings with the ten lines on each side that
    README.md asks for. They took 1,000 bytes each, so 20,000 got 413, far short of the 200,000 that a
    change may have. A report can't be sent in parts.
12. A position in a file with no ending, such as a C++ header named `Core`, counts in a message, as
    NOTES.md implies. So shifting `(lambda at src/Core:10:5)` to line 12 is refused. So is a shift in
    `a.c (10)`, or in `lines 10-10, 10`.
13. A `failed` report gets 400 if it has a malformed warning, such as one with column -1, though its
    warnings aren't kept. The platform's earlier `built` then stands, and the change can be merged.
