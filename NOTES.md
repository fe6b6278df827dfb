# Notes

## Open questions about the spec
- **What does an allowance count?** The spec calls it small, and also says that it falls with each
  fix among thousands. Here it is the most warnings that a module may have: those it inherited, plus
  a few spare places. New warnings are charged against that small spare part, called the room.
- **What happens to a warning that was merged under a waiver, once the waiver expires?** It can't be
  blamed on later contributors, so their changes still pass. The module is shown as overdue, and has
  no room until as many warnings are fixed or another waiver covers them.
- **Which module pays for a warning that moves to another module's folder?** The one that it was
  first charged to, since otherwise a move would have to raise an allowance or be counted as new.
- **How does a platform that is added later get its old warnings accepted?** Only by a waiver, since
  nothing else may raise an allowance.

## Rules that must always hold
1. A warning that merely moved is never counted as new.
2. Each old warning excuses at most one current warning.
3. No change is merged with more new warnings in a module than the module has room for.
4. An allowance falls when fixes are merged, and rises only by a maintainer's waiver, until that
   expires.
5. A platform that failed to report never counts as having no warnings.
6. Contributors see only the warnings that they introduced.
