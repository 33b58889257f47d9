# Notes

## Open questions about the spec
None. The owner's earlier answers are under "Decided by the owner", below.

## Rules that must always hold
1. No plan clears a cell that we said must be left alone, or a shelter itself.
2. No plan needs more workdays than we have.
3. Every plan faces the same fires.
4. The fast version says that fire arrives on exactly the tick that the plain version does.
5. A report meant for sharing, from any command, never says where a shelter is. It depends only on
   the counts of fires, days and plans, on the patches' numbers, on the shelters' limits, on how
   long the fires were followed, and on the tick and the shortest one that fits. So it never
   says that fires are drawn from the whole map, or anything of protected cells or the slope map.
6. Clearing fuel never makes a fire arrive sooner.
7. A plan clears all of its own patches and nothing else, and its counts are those of every fire,
   each spread alone over the land that it leaves.
8. The time that a report gives is the time for which its fires were followed.
9. If a report says that the limits can be kept in some number of workdays, an allowed plan keeps
   them in that many. If it says that no allowed plan does, none does. Where it names patches, both
   are about the plans that have those. A verdict never rules out plans that weren't tried.
10. Limits change no plan's counts, and never allow a plan that wasn't allowed.
11. With `--include`, every plan that's listed below the row for nothing cleared has every included
    patch, and has the days and counts that `compare` gives it.

## Other rules
Decided by the owner
- The rangers give the season's usual winds, and histories are drawn from those by a seed. They can
  also write out fires that they remember.
- A patch that overlaps a protected cell is left out of every plan. It isn't trimmed, since only the
  rangers can say what's left of it and how long that would take.
- Clearing next to a protected cell doesn't touch it. To keep a margin, make the protected area larger.
- A name can give a location away, so a report for sharing has none. But an unknown command or option
  is repeated as it was typed, even with `--share`.
- Fire spreads by the simple formulas below, which haven't been checked against real fires.
- A try keeps its spell's pace even after the wind has dropped or turned, since that errs toward danger.
- A fire is followed for six hours, unless the site file says otherwise.
- A partial search may miss the best plan, so long as the report says that it was partial. `--tries`
  is 10,000 by default.
- A plan needn't spread every fire through the lanes again. Each fire is spread once, and the lanes
  run again, backward from a shelter, only where earlier runs don't settle a plan. Each lane always
  has a different fire, and the counts are those of full runs.

Spread
- Fire moves to a cell's eight neighbours, at the rate and slope of the cell that it enters. A
  diagonal step's rate is no higher than the higher of the two cells beside it.
- In the formulas below, the cosine between two compass points is 1, √½, 0, -√½ or -1. They're worked
  in 64-bit floats, in the order that's written.
- Fire goes twice as fast for each 10 degrees uphill. Downhill it slows, but never to less than half.
  With `climb = degrees × cos(step, uphill)` and `u = 2^(|climb| / 10)`, the slope's `factor` is `u`,
  or `u / (2 × u - 1)` if `climb` is below 0.
- In still air a step takes `still = 60 × length / (rate × factor × tick-seconds)` ticks, rounded
  **up**, and kept from 1 to 4,294,967,295. The rate is in millimetres a minute. The length is
  `cell-metres × 1000`, times √2 on a diagonal. At a rate of 0 there's no crossing.
- Wind stretches a fire into an ellipse, whose back still creeps at the rate for still air. With
  `head = 1 / (1 + kmh / wind-doubles-kmh)` and `against = (1 + cos(step, wind's source)) / 2`, a
  step's `pace` is `(against + (1 - against) × head) × 65,536`, rounded **down**, and kept from 1 to
  65,535.
- A crossing takes `still × pace / 65,536` ticks, rounded **down, plus one**. So 30 metres north-east
  at 3 metres a minute, into a `10E` slope with a `20W` wind, has a factor of 1.6325, a still time of
  520 and a pace of 20,785, and takes 165 ticks of a second.
- A fire starts at tick 0. A crossing is tried when a cell catches fire and again at the start of
  each later spell. A try keeps that spell's pace to its end, and the soonest try counts.
- Fires don't go out, throw embers or come back from beyond the map. A cleared rate above 0 is the
  way to say that a break only slows them.
- A fire starts even if its cell has been cleared. One of the rangers' own starts even on bare rock.
- Fire reaches a shelter when it's in one of its cells or next to one, before the last spell ends.

Weather
- A drawn history holds one usual wind, with one chance in four of a new draw at each later spell.
  In each spell the speed varies by up to 30% and is then rounded to whole km/h, and one time in
  three it's a compass point off.
- Fires are numbered from 1, with the rangers' own first. Drawing more leaves the earlier ones alone.
- With no `wind` line, none are drawn.

Plans and reports
- The best plan has the lowest Over, and then the lowest total, in which every shelter counts the
  same. Ties go to the plan whose most exposed shelter fares best, then to fewer days, and then to
  earlier patches. A partial search builds on the best plans in that order.
- `rank` and `days` don't list a plan if they tried the same one without a patch, and got the same
  counts. That's never an included patch. Plans that are over a limit are still listed.
- With `--include`, the search starts from those patches alone, and is complete if it tried every
  allowed plan that has them. Their own plan counts as tried, and is always in the ranking, though
  `--top` or `days` may list only better ones. The line about what was tried names them, in the
  file's order.
- `--include` refuses whatever `compare` would, so also a protected patch or too many days.
- `None keeps a single fire from a shelter.` is only said of an empty ranking, so never with
  `--include`.
- `days` can list a plan of 0 days, below the row for nothing cleared.
- If the site has any limit, a report gives each one, in the shelters' order, directly above its line
  about later arrivals. It then says what Over is, and the first of these that's true: that the limits
  are kept with nothing cleared, the fewest workdays of any plan that was tried and keeps them, that
  no allowed plan keeps them (only after a complete search), or that none that was tried does. With
  `--include`, the last three name those patches, just as the line about what was tried does.
- Every report's heading says how long its fires were followed, which is `spells` times
  `spell-minutes`. That's in hours and then minutes, without a part that's 0, as in `45 minutes`,
  `1 hour` or `25 hours 1 minute`. Hours never become days, and take commas, as in `1,000 hours`.
- Every report says that later arrivals aren't counted, directly above its line about the simple model.
- With a tick above 1 second, every report has `Ticks of 60 seconds slow the fires, so counts may be
  too low.` directly below its line about the simple model. If a shorter tick fits, that line goes on
  with `The shortest tick that fits is 1 second.` Its numbers take commas.
- The refusal of too many ticks gives the shortest tick that fits. If none does, or it's too long for
  a `tick-seconds` line, the refusal says to lower `spells`.
- A report warns once of each shelter that no fire reaches with nothing cleared, in the file's order,
  in case the map is wrong. A private report names it. One for sharing gives its number, at the end.
- If a site has a limit, draws at least one fire and has no `starts` line, a private report says that
  the map's size affects the limits.
- Every private report says how many cells the `protect` lines have, and whether there's a slope map,
  even one that's all zeros. Each cell counts once, and a shelter's only if a `protect` line has it.
- Those two lines come in that order, after any `No fire reaches` warning, and before any line about a
  patch that's in no plan.
- A second `--plan` or `--include` is a wrong option, even if it's the same plan. The message says to
  join patches with `+`. If another option is given twice, the last one counts.
- Patches may overlap, and each still costs all its days.
- A report for sharing numbers shelters and patches by their order in the file, and doesn't say which
  patches were ruled out. Someone who also has the maps and sees the work done may infer more.
- A line of the site file ends with LF or CR LF. Any other line break inside one is refused, even in
  a comment.
- `map` and `check` don't use the limits, but a mistake in a `limit` line stops them, as any other does.
- A message about the site file gives a line's number, and never quotes it.
- With `--share`, a refused plan or a file that can't be read isn't named, and no reason is given.
- A name is one word, with no plus sign, comma or control character.
