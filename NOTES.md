# Notes

## Open questions about the spec
- **Where does the weather come from?** SPEC.md doesn't list it among what the rangers supply. They
  give the season's usual winds, and histories are drawn from those by a seed. They can also write
  out fires that they remember.
- **What if a possible patch overlaps a protected cell?** The whole patch is left out of every plan.
  It isn't trimmed, since only the rangers can say what's left of it and how long that would take.
- **Does "touches" include clearing next to a protected cell?** Here it doesn't. To keep a margin,
  make the protected area larger.
- **Can a name give a location away?** It's assumed that it can, so a report for sharing has none.
- **How does fire spread?** SPEC.md gives no formula. The one here is simple, and hasn't been
  checked against real fires.
- **How long should a fire be followed?** Six hours, unless the site file says otherwise, and a report
  doesn't say how long. It matters: on the example, the best plan cuts the total from 893 to 124. Over
  twelve hours another plan is best, and only cuts it from 1,332 to 851.
- **Does `rank` have to find the very best plan?** It's assumed that a quick search will do, if it
  says that it was partial. With many small patches, it can be a third worse than a wider one.
- **Should a report for sharing warn of a shelter that no fire reaches?** It just shows 0%, even if
  that's because the shelter was mapped too deep in rock.
- **Does every plan have to spread every fire through the lanes again?** It's assumed not. Each fire
  is spread once, and the lanes run again, backward from a shelter, only where earlier runs don't
  settle a plan. Each lane always has a different fire, and the counts are those of full runs.

## Rules that must always hold
1. No plan clears a cell that we said must be left alone, or a shelter itself.
2. No plan needs more workdays than we have.
3. Every plan faces the same fires.
4. The fast version says that fire arrives on exactly the tick that the plain version does.
5. A report meant for sharing never says where a shelter is.
6. Clearing fuel never makes a fire arrive sooner.
7. A plan clears all of its own patches and nothing else, and its counts are those of every fire,
   each spread alone over the land that it leaves.

## Other rules
Spread
- Fire moves to a cell's eight neighbours, at the rate and slope of the cell that it enters. A
  diagonal step's rate is no higher than the higher of the two cells beside it.
- In the formulas below, the cosine between two compass points is 1, √½, 0, -√½ or -1. They're worked
  in 64-bit floats, in the order that's written.
- Fire goes twice as fast for each 10 degrees uphill. Downhill it slows, but never to less than half.
  With `climb = degrees × cos(step, uphill)` and `u = 2^(|climb| / 10)`, the slope's `factor` is `u`,
  or `u / (2 × u - 1)` if `climb` is below 0.
- In still air a step takes `still = 60 × length / (rate × factor × tick-seconds)` ticks, rounded
  **up**, and kept from 1 to 4,294,967,295. The rate is in millimetres a minute. The length is
  `cell-metres × 1000`, times √2 on a diagonal. At a rate of 0 there's no crossing.
- Wind stretches a fire into an ellipse, whose back still creeps at the rate for still air. With
  `head = 1 / (1 + kmh / wind-doubles-kmh)` and `against = (1 + cos(step, wind's source)) / 2`, a
  step's `pace` is `(against + (1 - against) × head) × 65,536`, rounded **down**, and kept from 1 to
  65,535.
- A crossing takes `still × pace / 65,536` ticks, rounded **down, plus one**. So 30 metres north-east
  at 3 metres a minute, into a `10E` slope with a `20W` wind, has a factor of 1.6325, a still time of
  520 and a pace of 20,785, and takes 165 ticks of a second.
- A fire starts at tick 0. A crossing is tried when a cell catches fire and again at the start of
  each later spell. A try keeps that spell's pace to its end, and the soonest try counts.
- Fires don't go out, throw embers or come back from beyond the map. A cleared rate above 0 is the
  way to say that a break only slows them.
- A fire starts even if its cell has been cleared. One of the rangers' own starts even on bare rock.
- Fire reaches a shelter when it's in one of its cells or next to one, before the last spell ends.
  The private report points out a shelter that no fire reaches, in case the map is wrong.

Weather
- A drawn history holds one usual wind, with one chance in four of a new draw at each later spell.
  In each spell the speed varies by up to 30% and is then rounded to whole km/h, and one time in
  three it's a compass point off.
- Fires are numbered from 1, with the rangers' own first. Drawing more leaves the earlier ones alone.
- With no `wind` line, none are drawn.

Plans and reports
- The best plan has the lowest total, so every shelter counts the same. Ties go to the plan whose
  most exposed shelter fares best, then to fewer days, and then to earlier patches.
- `rank` doesn't list a plan if it tried the same one without a patch, and got the same counts.
- If `--plan` is given twice, only the last one counts.
- Patches may overlap, and each still costs all its days.
- A report for sharing numbers shelters and patches by their order in the file, and doesn't say which
  patches were ruled out. Someone who also has the maps and sees the work done may infer more.
- A line of the site file ends with LF or CR LF. Any other line break inside one is refused, even in
  a comment.
- A message about the site file gives a line's number, and never quotes it.
- With `--share`, a refused plan or a file that can't be read isn't named, and no reason is given.
- A name is one word, with no plus sign, comma or control character.
