# Firebreaks

Firebreaks is a command for rangers who have a few days to clear fuel around rock shelters. You
describe the country, and the patches that could be cleared, in a site file. The command spreads a
grass fire under hundreds of wind histories, and ranks work plans by how often fire reaches each
shelter.

The model is simple and hasn't been checked against real fires. Use it to compare plans, and weigh
its answers with what you know of the country.

## Ranking the plans
Run these from the top of this project. They build the program, and rank the plans for a made-up site.

    stet build -o tmp/firebreaks
    tmp/firebreaks rank examples/escarpment.site --top 3 --share

```text
For sharing: this report has no names or locations.

How many of the same 512 fires reach each shelter within 6 hours, with up to 9 workdays of clearing:

Rank  Days   shelter-1   shelter-2   shelter-3  Total  Clear
   -     0  358  (70%)  304  (59%)  231  (45%)    893  (nothing)
   1     8   37   (7%)   54  (11%)   33   (6%)    124  patch-1+patch-4+patch-6
   2     7   37   (7%)   54  (11%)   43   (8%)    134  patch-1+patch-4+patch-5
   3     9   72  (14%)   54  (11%)   43   (8%)    169  patch-2+patch-4+patch-5

Every allowed plan was tried (76 in all).
Later arrivals aren't counted, so a break may only have delayed a fire.
These are a simple model's fires. Weigh them with what you know of the country.
```

Each row is a plan, and the lowest total comes first. With nothing cleared, 358 fires reach the first
shelter. The best plan clears three patches in 8 days, and brings that down to 37.

Leave out `--share` to get a private report, which uses your own names and says which number is
which. **Keep private reports, maps and the site file to yourselves.**

## Writing a site file
Start from a copy of [the example](examples/escarpment.site). Lines can come in any order, and `#`
starts a comment. A CELL is `COLUMN,ROW`, counting from `1,1` in the north-west. An AREA is a cell, or
a rectangle such as `3,4:8,5`. A WIND is km/h and where it blows from, such as `20SE`, or `0`.
Directions are the eight compass points.

| Line | Meaning |
|-|-|
| `cell-metres 50` | The side of a cell |
| `workdays 9` | The whole days that are available |
| `fuel g 1.5 0.03` | A letter, and its metres a minute on the flat in still air, before and after clearing. 0 doesn't burn |
| `fuel-map`, rows, `end` | A fuel's letter for each cell, with north at the top |
| `slope-map`, rows, `end` | For each cell, `0` or its degrees and the way **uphill**, such as `12NE`. Flat if left out |
| `shelter NAME AREA...` | A shelter. It's never cleared |
| `limit SHELTER PERCENT` | The share of the fires that may reach a shelter, from `0%` to `100%`. One at most for each shelter |
| `protect AREA...` | Places that must be left alone |
| `patch NAME DAYS AREA...` | Ground that could be cleared |
| `wind WIND WEIGHT` | A usual wind, and how often it blows compared with the others |
| `starts AREA...` | Where drawn fires start. Anywhere with fuel if left out |
| `fires 512`, `seed 1` | How many fires to draw from the usual winds, and which ones |
| `fire CELL WIND...` | A fire of your own, with its wind in each spell. The last wind holds |
| `spells 12`, `spell-minutes 30` | A fire is followed for this many spells of steady wind |
| `wind-doubles-kmh 5` | Each wind of this speed adds the still rate to the fire's head |
| `tick-seconds 1` | The step of time |

The numbers in `fires`, `seed` and the last three rows are the defaults.

A file that has lost some lines may still be read. So a private report says how many cells are
protected and whether there's a slope map, and any report warns of a shelter that no fire reaches.
Check that those are what you meant.

## Asking other questions
**How do we keep every shelter safe enough?** The lowest total can abandon a shelter, so give that
shelter a `limit`. It allows that percent of all the fires, rounded down. Reports then put a `*` on
each count that's too high, and add up the fires above the limits in a column named Over. The lowest
Over ranks first, and then the lowest total. A verdict below the table says whether the limits can be
kept, and in how few workdays.

**What does each workday buy?** `days` tries the same plans as `rank`, and lists the best one for each
number of workdays that buys something more. This adds two limits to a copy of the example, and finds
that they can be kept in 5 workdays.

    cp examples/escarpment.site tmp/limited.site
    echo "limit overhang 10%" >> tmp/limited.site
    echo "limit creek 10%" >> tmp/limited.site
    tmp/firebreaks days tmp/limited.site

**What if some work is already promised?** Give those patches to `rank` or `days` with `--include`,
joined by `+`. Every plan then has them, and counts their days. The verdict names them, because a plan
without them may do better. Here, the limits take 8 workdays.

    tmp/firebreaks rank tmp/limited.site --include east-track

**How good are our own plans?** `compare` ranks just the plans that you give it.

    tmp/firebreaks compare examples/escarpment.site plains-track overhang-front+creek-front

**Where does a fire go?** `map` draws one fire, by its number, after any clearing that you name.

    tmp/firebreaks map examples/escarpment.site 2 --plan plains-track

**Does the program work on this computer?** `check` spreads every fire again by a slow, plain method,
and compares each arrival and each shelter's count with the fast one's.

    tmp/firebreaks check examples/escarpment.site

## Before you rely on an answer
### A break may only delay a fire
Fires are followed for six hours, unless you change `spells` or `spell-minutes`. A break that holds a
fire up past then counts as stopping it. Raise `spells` to see whether a plan still helps later.

### A partial search can miss the best plan
`rank` and `days` try every allowed plan, unless more than about 10,000 have the same number of
patches. Then they build on the best smaller plans, and say that only some were tried. That can miss
the best plan, or one that keeps the limits, above all where patches only help together. Before you
settle on a plan, look wider, as with `--tries 100000`.

### Every percent depends on `starts` and the map's edges
A percent is a share of all the fires, even those that start too far off to arrive. It isn't the
chance of a fire this season. The two limits above need 5 workdays, but if you add flat grass to the
east and south, up to 200 by 200 cells, they need none. Adding `starts 1,1:64,32` brings back the 5.

- Give `starts` the ground where you expect the fires that threaten the shelters to start, such as
  roadsides, camps and the country upwind. Each of its cells with fuel is as likely as any other, so
  distant ground lowers the percents, and ground beside a shelter raises them.
- Make the map wide enough for all of that ground, and for the ways that a fire could go around a
  break. No fire comes from beyond the map, so an edge near a shelter acts as a perfect break.
- Keep both the same between reports that you compare, and look at your limits again if you change
  them.

### A long tick slows every fire
Each crossing from one cell to the next is rounded up to whole ticks, so a long tick can make it seem
that no work is needed. Use the shortest tick that fits. A tick fits if it divides a spell exactly and
keeps a fire within 65,535 ticks, so 1 second fits for up to 18 hours. If your tick is too short to
fit, or longer than it needs to be, the program tells you the shortest that fits.

### A wind that has dropped can make a break look much worse than it is
Once a wind has started a fire across a cell, the model keeps that pace to the far side, even if the
wind drops or turns. That matters most on cleared ground, where one cell takes hours. The rule is kept
because it errs toward danger.

    tmp/firebreaks compare examples/dropped-wind.site track

In [this example](examples/dropped-wind.site), two fires cross a 30-metre break and reach the shelter
in under four hours. Each has only half an hour of west wind, which would take it 4.5 metres into the
break. The rest would take 14 hours in still air. Only the fire that never has a wind is held back.

## What's proved, and what's only tested
The compiler proves these for every run that gives an answer.
- No plan clears a protected cell or a shelter, or needs more workdays than are available. A patch is
  refused only for one of those reasons, or because it's already in the plan.
- The cells that must be left alone are just those of your `protect` and `shelter` lines. The
  workdays, each patch's days and cells, and the limits are as you wrote them. Each limit allows its
  percent of all the fires, rounded down.
- A plan clears all of its own patches and nothing else. With `--include`, every listed plan has the
  patches that you named, apart from the row for nothing cleared.
- The fast version's arrival ticks, which `map` draws from, are exactly the plain version's. Both
  follow the rules of spread in [src/scenes.stet](src/scenes.stet), by which more clearing never makes
  a fire arrive sooner.
- Every plan faces the same fires. Each count in a report is the number of them that reach that
  shelter under that row's plan, by those rules.
- If a report says that the limits are kept with nothing cleared, they are. If it says that they can
  be kept in some number of workdays, an allowed plan keeps them in that many, and after a complete
  search none is quicker. If it says that no allowed plan does, none does. With `--include`, the last
  two verdicts are about the plans that have the included patches.
- The time and the tick that a report gives are those that its fires were followed in, and the tick
  that it advises is the shortest that fits.
- With `--share`, the only report that's printed is the one for sharing. It's made from counts of
  fires, days and plans, the patches' numbers, the limits, that time and those two ticks, and from no
  name or map.

The rest is only tested.
- The proofs cover the numbers and verdicts behind a report, but not its wording, layout, totals,
  percentages or warnings. Nor do they cover what a private report says of the site, or
  `map`'s picture.
- They don't cover which plans are listed, their order or how many were tried. So it's only tested
  that a complete search finds the best plan, and that any other verdict gives the fewest workdays of
  the plans that were tried.
- It's only tested that moving or renaming the shelters changes nothing in a report for sharing, so
  long as the counts stay the same, and that with `--share` no message about the site file or a plan
  has a name or a place.
- Reading the command line is only tested, and that includes the word `--share`. So are drawing the
  fires and reading the rest of the site file, such as its maps, its winds and which name goes with
  which shelter.
- It's proved that a lower rate never takes less time, and that a rate of 0 is never crossed. That
  rate, slope and wind follow the formulas in [NOTES.md](NOTES.md) is tested, against a separate
  version that's written from that page.
- The proofs are about the source, so `test/vectors.sh` tests the processor's vector instructions. It
  only tests AVX-512 on a processor that has it.
- It isn't proved that a run ends, or that it doesn't panic. Indexes and sums that the compiler can't
  prove safe are checked as the program runs.

## Exit codes
The program exits with 1 for a mistake in the site file or a plan, 2 for a wrong option or a file that
can't be read, 3 if output was lost, and 4 if `check` finds a difference.

## For programmers
Start with [src/commands.stet](src/commands.stet). Its `report_on` takes the site that `site.stet`
has read, gets a ranking from `search.stet`, and has `reports.stet` write it out. Then read
`plans.stet` for what a plan may clear, and `plain.stet` for how a fire spreads.

Most of the rest is there to make a search fast. On four cores, it tries about 93,000 plans against
512 fires on 256 by 256 cells in under a fifth of a second. `awk -f test/season.awk` prints that site.
Clearing never speeds a fire up, so `trial.stet` can settle most plans without spreading the
fires again.
1. Every fire is spread once with nothing cleared, 32 at a time in SIMD *lanes* (`lanes.stet` and
   `field.stet`). A fire that reaches a shelter is a *threat* to it, and its *route* is kept.
2. A *siege* has up to 32 threats to one shelter. Under a plan, a threat still reaches the shelter
   if a known route is still quick enough, and doesn't if the plan has patches that are known to stop
   it. `breaks.stet` says how much the plan's clearing slows each step.
3. Otherwise the lanes run backward from the shelter, each with its own fire and plan. They spread
   *leads*, which say how early a fire must be in a cell to arrive in time. From those, `answers.stet`
   finds a new route, or the patches that stop the fire.

A *scene* is the land after some clearing, and a *blaze* is one fire in a scene. Both exist only for
the proofs. Claims are beside the code that they're about, the longer arguments are in `src/proofs/`,
and `stet doc FILE --code` prints a file without either. The tests of whole commands are in
`src/end_to_end/`, with a file for each subject. [NOTES.md](NOTES.md) has the rules that this page
leaves out. To check a change, run `stet prove --thorough` and then `stet test --thorough --scripts`.
