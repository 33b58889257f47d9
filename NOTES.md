# Notes

## Rules that must always hold
1. No plan clears a protected cell or a shelter, or needs more workdays than are available, whatever
   the limits or `--include` ask for.
2. Every plan faces the same fires. It clears all of its own patches and nothing else, and its counts
   are those of every fire, each spread alone over the land that it leaves. So a plan has the same
   days and counts in every command, with or without limits or `--include`.
3. The fast version says that fire arrives on exactly the tick that the plain version does.
4. Clearing fuel never makes a fire arrive sooner.
5. A report meant for sharing, from any command, never says where a shelter is. It depends only on
   the counts of fires, days and plans, the patches' numbers, the shelters' limits, how long the fires
   were followed, and the tick and the shortest one that fits. So it has no names, and says nothing
   of where fires start, protected cells, the slope map or which patches were ruled out.
6. The time that a report gives is the time for which its fires were followed.
7. If a report says that the limits can be kept in some number of workdays, an allowed plan keeps
   them in that many. If it says that no allowed plan does, none does. Where it names patches, both
   are about the plans that have those. A verdict never rules out plans that weren't tried.
8. With `--include`, every plan that's listed below the row for nothing cleared has every included patch.

## Other rules
Spread
- Fire moves to a cell's eight neighbours, at the rate and slope of the cell that it enters. A
  diagonal step's rate is no higher than the higher of the two cells beside it.
- In the formulas below, the cosine between two compass points is 1, √½, 0, -√½ or -1. They're worked
  in 64-bit floats, in the order that's written.
- Fire goes twice as fast for each 10 degrees uphill. Downhill it slows, but never to less than half.
  With `climb = degrees × cos(step, uphill)` and `u = 2^(|climb| / 10)`, the slope's `factor` is `u`,
  or `u / (2 × u - 1)` if `climb` is below 0.
- In still air a step takes `still = 60 × length / (rate × factor × tick-seconds)` ticks, rounded
  **up**, and kept from 1 to 4,294,967,295. The rate is in millimetres a minute. The length is
  `cell-metres × 1000`, times √2 on a diagonal. At a rate of 0 there's no crossing.
- Wind stretches a fire into an ellipse, whose back still creeps at the rate for still air. With
  `head = 1 / (1 + kmh / wind-doubles-kmh)` and `against = (1 + cos(step, wind's source)) / 2`, a
  step's `pace` is `(against + (1 - against) × head) × 65,536`, rounded **down**, and kept from 1 to
  65,535.
- A crossing takes `still × pace / 65,536` ticks, rounded **down, plus one**. So 30 metres north-east
  at 3 metres a minute, into a `10E` slope with a `20W` wind, has a factor of 1.6325, a still time of
  520 and a pace of 20,785, and takes 165 ticks of a second.
- A fire starts at tick 0. A crossing is tried when a cell catches fire and again at the start of
  each later spell. A try keeps that spell's pace to its end, and the soonest try counts.
- Fires don't go out, throw embers or come back from beyond the map. A cleared rate above 0 is the
  way to say that a break only slows them.
- A fire starts even if its cell has been cleared. One of the rangers' own starts even on bare rock.
- Fire reaches a shelter when it's in one of its cells or next to one, before the last spell ends.

Weather
- A drawn history holds one usual wind, with one chance in four of a new draw at each later spell.
  In each spell the speed varies by up to 30% and is then rounded to whole km/h, and one time in
  three it's a compass point off.
- Fires are numbered from 1, with the rangers' own first. Drawing more leaves the earlier ones alone.
- With no `wind` line, none are drawn.

Plans
- A patch that overlaps a protected cell is left out of every plan. It isn't trimmed, since only the
  rangers can say what's left of it and how long that would take. Clearing next to a protected cell
  doesn't touch it, so to keep a margin, make the protected area larger.
- Patches may overlap, and each still costs all its days.
- Every shelter counts the same in a total. Ties in Over and total go to the plan whose most exposed
  shelter fares best, then to fewer days, and then to earlier patches. A partial search builds on the
  best plans for each number of days, in that order.
- `rank` and `days` don't list a plan if they tried the same one without a patch, and got the same
  counts. That's never an included patch. Plans that are over a limit are still listed.
- With `--include`, a search is complete if it tried every allowed plan that has those patches. Their
  own plan counts as tried, and is always in the ranking, though `--top` or `days` may list only
  better ones.
- `days` can list a plan of 0 days, below the row for nothing cleared.

Reports
- The heading gives the time in hours and then minutes, without a part that's 0, as in `45 minutes`,
  `1 hour` or `25 hours 1 minute`. Hours never become days, and take commas, as do a tick's seconds.
- A report for sharing numbers shelters and patches by their order in the file. Someone who also has
  the maps and sees the work done may infer more.
- The lines below the table come in this order.
  1. `rank` and `days` say what was tried, and if the ranking is empty, that no plan keeps a single
     fire from a shelter.
  2. If the site has limits, each is given in the shelters' order, and then what Over is, and the verdict.
  3. Every report says that later arrivals aren't counted, and that the model is simple.
  4. A tick above 1 second is warned of, with the shortest that fits if that's shorter.
  5. Each shelter that no fire reaches with nothing cleared is warned of once, in the file's order.
     A report for sharing ends here.
  6. If the site has a limit, draws at least one fire and has no `starts` line, a warning says that the
     map's size affects the limits.
  7. The protected cells are counted, each once, and a shelter's only if a `protect` line has it. A
     slope map is reported even if it's all zeros.
  8. Each patch that's in no plan is named, with the reason. The key to the numbers comes last.
- The verdict is the first of these that's true: that the limits are kept with nothing cleared, the
  fewest workdays of any plan that was tried and keeps them (even if it isn't listed), that no allowed
  plan keeps them (only after a complete search), or that none that was tried does. The last three
  name any included patches in the file's order, as the line about what was tried does.

Mistakes and options
- A line of the site file ends with LF or CR LF. Any other line break inside one is refused, even in
  a comment.
- A name is one word, with no plus sign, comma or control character.
- `map` and `check` don't use the limits, but a mistake in a `limit` line stops them too.
- If a fire has too many ticks, and no tick fits or the shortest is too long for a `tick-seconds`
  line, the refusal says to lower `spells`.
- A message about the site file gives a line's number, and never quotes it.
- With `--share`, a refused plan or a file that can't be read isn't named, and no reason is given. But
  an unknown command or option is repeated as it was typed.
- `--include` refuses whatever `compare` would, so also a protected patch or too many days.
- `days` takes `rank`'s options, but for `--top`.
- A second `--plan` or `--include` is a wrong option, even if it's the same plan, and the message says
  to join patches with `+`. If another option is given twice, the last one counts.
