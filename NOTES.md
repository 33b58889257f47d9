# Notes

## Open questions about the spec
- **Where does the weather come from?** SPEC.md doesn't list it among what the rangers supply. They
  give the season's usual winds, and histories are drawn from those by a seed. They can also write
  out fires that they remember.
- **What if a possible patch overlaps a protected cell?** The whole patch is left out of every plan.
  It isn't trimmed, since only the rangers can say what's left of it and how long that would take.
- **Does "touches" include clearing next to a protected cell?** Here it doesn't. To keep a margin,
  make the protected area larger.
- **Can a name give a location away?** It's assumed that it can, so a report for sharing has none.
- **How does fire spread?** SPEC.md gives no formula. The one here is simple, and hasn't been
  checked against real fires.

## Rules that must always hold
1. No plan clears a cell that we said must be left alone, or a shelter itself.
2. No plan needs more workdays than we have.
3. Every plan faces the same fires.
4. The fast version says that fire arrives on exactly the tick that the plain version does.
5. A report meant for sharing never says where a shelter is.
6. Clearing fuel never makes a fire arrive sooner.
