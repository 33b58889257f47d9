# Firebreaks

A command for rangers who have a few days to clear fuel around rock shelters. It spreads a grass
fire under hundreds of wind histories, and ranks work plans by how often fire reaches each shelter.
The model is simple and hasn't been checked against real fires, so use it to compare plans, and
weigh its answers with what you know of the country. Fires are followed for six hours unless you
raise `spells`, so a break that only delays a fire past then counts as stopping it. Each report
says how long they were followed. In changing winds,
[a break can look much worse than it is](#a-wind-that-has-dropped).

    stet build -o tmp/firebreaks
    tmp/firebreaks rank examples/escarpment.site --top 3 --share

```text
For sharing: this report has no names or locations.

How many of the same 512 fires reach each shelter within 6 hours, with up to 9 workdays of clearing:

Rank  Days   shelter-1   shelter-2   shelter-3  Total  Clear
   -     0  358  (70%)  304  (59%)  231  (45%)    893  (nothing)
   1     8   37   (7%)   54  (11%)   33   (6%)    124  patch-1+patch-4+patch-6
   2     7   37   (7%)   54  (11%)   43   (8%)    134  patch-1+patch-4+patch-5
   3     9   72  (14%)   54  (11%)   43   (8%)    169  patch-2+patch-4+patch-5

Every allowed plan was tried (76 in all).
Later arrivals aren't counted, so a break may only have delayed a fire.
These are a simple model's fires. Weigh them with what you know of the country.
```

A report warns of any shelter that no fire reaches with nothing cleared, in case the map is wrong.
Without `--share`, a report uses your own names, and says which number is which. **Keep those
reports, the maps and the site file to yourselves.**

A site file that has lost its `protect` lines or its slope map can still be read. So every private
report says what was read, in one of these forms. Check that it's what you meant.

    The site has 18 protected cells and a slope map.
    The site has 1 protected cell and no slope map, so it's taken as flat.

The count is of the cells in your `protect` lines, each once.

The other commands try your own plans, draw a fire and check the program.

    # Rank plans of your own.
    tmp/firebreaks compare examples/escarpment.site plains-track overhang-front+creek-front
    # Draw fire number 2, after some clearing. Give --plan once, and join its patches with +.
    tmp/firebreaks map examples/escarpment.site 2 --plan plains-track
    # Compare every arrival tick and each shelter's count with the plain version's, on this computer.
    tmp/firebreaks check examples/escarpment.site

`rank` tries every allowed plan, unless there are more than about 10,000 with the same number of
patches. Then it builds on the best smaller plans for each number of days, and says so. That can
miss the best plan, above all where patches only help together, so **before you settle on a plan,
look wider,** as with `--tries 100000`.

It exits with 1 for a mistake in the site file or a plan, 2 for a wrong option or a file that can't
be read, 3 if output was lost, and 4 if `check` finds a difference.

## Limits, and what each workday buys
The lowest total can abandon a shelter. To guard against that, give it a limit in the site file:

    limit overhang 10%
    limit creek 10%

A limit allows that percent of all the fires, rounded down. So 33% of 12 allows 3, and 4 is over,
though it's shown as 33%. A plan's **Over** adds up the fires above each limit, and a plan keeps the
limits if that's 0. The lowest Over ranks first, and then the lowest total. Plans that are over are
still listed, with `*` before each count that's too high. Limits change no plan's counts, and don't
affect `map` or `check`. Before you set one, [choose where fires start](#choosing-starts-and-the-maps-edges).

`days` tries the same plans as `rank`, with or without limits, and takes its options but for
`--top`. It lists the best plan for each number of workdays, and skips a number that buys nothing
more. With those two lines added to a copy of the example:

    tmp/firebreaks days tmp/limited.site --share

```text
For sharing: this report has no names or locations.

How many of the same 512 fires reach each shelter within 6 hours, with up to 9 workdays of clearing:

Days    shelter-1   shelter-2    shelter-3  Over  Total  Clear
   0  *358  (70%)  304  (59%)  *231  (45%)   487    893  (nothing)
   1  *358  (70%)  304  (59%)  *229  (45%)   485    891  patch-3
   2    37   (7%)  304  (59%)  *231  (45%)   180    572  patch-1
   3    37   (7%)  304  (59%)  *229  (45%)   178    570  patch-1+patch-3
   4    37   (7%)   54  (11%)  *229  (45%)   178    320  patch-1+patch-4
   5    37   (7%)  304  (59%)    43   (8%)     0    384  patch-1+patch-5
   6    37   (7%)  304  (59%)    33   (6%)     0    374  patch-1+patch-6
   7    37   (7%)   54  (11%)    43   (8%)     0    134  patch-1+patch-4+patch-5
   8    37   (7%)   54  (11%)    33   (6%)     0    124  patch-1+patch-4+patch-6

Every allowed plan was tried (76 in all).
The limit for shelter-1 is 10%, or 51 fires.
The limit for shelter-3 is 10%, or 51 fires.
Over adds up the fires above each limit (*), and counts before Total.
The limits can be kept in 5 workdays.
Later arrivals aren't counted, so a break may only have delayed a fire.
These are a simple model's fires. Weigh them with what you know of the country.
```

The workdays that keep the limits are the fewest of any plan that was tried, even one that isn't
listed. Only a complete search says `No allowed plan keeps the limits.` A partial search and
`compare` say `No plan that was tried keeps the limits.`, and may have missed one that does, or a
quicker one.

## Work that's already promised
Give `rank` or `days` the promised patches with `--include`. Give it once, and join its patches with
`+`, as in `--include creek-front+lookout-east`.

    tmp/firebreaks rank examples/escarpment.site --include creek-front --top 2 --share

```text
For sharing: this report has no names or locations.

How many of the same 512 fires reach each shelter within 6 hours, with up to 9 workdays of clearing:

Rank  Days   shelter-1   shelter-2   shelter-3  Total  Clear
   -     0  358  (70%)  304  (59%)  231  (45%)    893  (nothing)
   1     7   37   (7%)   54  (11%)   43   (8%)    134  patch-1+patch-4+patch-5
   2     9   72  (14%)   54  (11%)   43   (8%)    169  patch-2+patch-4+patch-5

Every allowed plan with patch-5 was tried (24 in all).
Later arrivals aren't counted, so a break may only have delayed a fire.
These are a simple model's fires. Weigh them with what you know of the country.
```

The search starts from those patches and adds others, so every plan has them all, and its Days
include theirs. Those patches alone are always in the ranking, even if they change no count. They're
refused if `compare` would refuse them, as when they touch a protected cell or need too many days.

A plan without them may keep the limits in fewer days, or when no plan with them does. So unless the
limits are kept with nothing cleared, the verdict names those patches, in one of these forms:

    The limits can be kept in 8 workdays with east-track.
    No allowed plan with plains-track keeps the limits.
    No plan with plains-track that was tried keeps the limits.

The second follows only a complete search, and the third a partial one. Run it without `--include` to
see what other plans can do. With the two limits above, the example then needs 5 workdays.

## The site file
Start from [the example](examples/escarpment.site). Lines can come in any order, and `#` starts a
comment. A CELL is `COLUMN,ROW`, counting from `1,1` in the north-west. An AREA is a cell, or a
rectangle such as `3,4:8,5`. A WIND is km/h and where it blows from, such as `20SE`, or `0`.
Directions are the eight compass points.

| Line | Meaning |
|-|-|
| `cell-metres 50` | The side of a cell |
| `workdays 9` | The whole days that are available |
| `fuel g 1.5 0.03` | A letter, and its metres a minute on the flat in still air, before and after clearing. 0 doesn't burn |
| `fuel-map`, rows, `end` | A fuel's letter for each cell, with north at the top |
| `slope-map`, rows, `end` | For each cell, `0` or its degrees and the way **uphill**, such as `12NE`. Flat if left out |
| `shelter NAME AREA...` | A shelter. It's never cleared |
| `limit SHELTER PERCENT` | The share of the fires that may reach a shelter, from `0%` to `100%`. One at most for each shelter |
| `protect AREA...` | Places that must be left alone |
| `patch NAME DAYS AREA...` | Ground that could be cleared |
| `wind WIND WEIGHT` | A usual wind, and how often it blows compared with the others |
| `starts AREA...` | Where drawn fires start. Anywhere with fuel if left out. Every percent depends on it, as below |
| `fires 512`, `seed 1` | How many fires to draw from the usual winds, and which ones |
| `fire CELL WIND...` | A fire of your own, with its wind in each spell. The last wind holds |
| `spells 12`, `spell-minutes 30` | A fire is followed for this many spells of steady wind |
| `wind-doubles-kmh 5` | Each wind of this speed adds the still rate to the fire's head |
| `tick-seconds 1` | The step of time. Use the shortest that fits, as below |

The numbers in `fires`, `seed` and the last three rows are the defaults. NOTES.md has the rules of spread.

### Choosing `starts` and the map's edges
**Every percent depends on `starts` and the map's edges,** and so does whether a limit is kept. A
percent is a share of all the fires, even those that start too far off to arrive, and isn't the chance
of a fire this season. With the two limits above, the example needs 5 workdays. Add flat grass to the
east and south, up to 200 by 200 cells, and it needs none. Adding `starts 1,1:64,32` brings back the 5.

- Give `starts` the ground where you expect the fires that threaten the shelters to start, such as
  roadsides, camps and the country upwind. Each of its cells with fuel is as likely as any other, so
  distant ground lowers the percents, and ground beside a shelter raises them.
- Make the map wide enough for all of that ground, and for the ways that a fire could go around a
  break. No fire comes from beyond the map, so an edge near a shelter acts as a perfect break.
- Keep both the same between reports that you compare, and look at your limits again if you change them.

If a site has a limit, draws at least one fire and has no `starts` line, a private report says:

    Fires are drawn from the whole map, so its size affects the limits. Use a starts line to choose where.

### Choosing a tick
Each crossing from one cell to the next is rounded up to whole ticks, so a longer tick slows every
fire, and can make it seem that no work is needed. **Use the shortest tick that fits.** A tick fits if
it divides a spell exactly and keeps a fire within 65,535 ticks, so 1 second fits for up to 18 hours.
If there are too many ticks, the refusal gives the shortest that fits. With a tick above 1, every
report has this warning, whose second sentence is left out if no shorter tick fits:

    Ticks of 60 seconds slow the fires, so counts may be too low. The shortest tick that fits is 1 second.

## A wind that has dropped
**In changing winds, a break can look much worse than it is.** Once a wind has started a fire across a
cell, the model keeps that pace to the far side, even if the wind drops or turns. That matters most on
cleared ground, where one cell takes hours. The rule is kept because it errs toward danger.

    cell-metres 30
    workdays 1
    fuel g 3 0.03
    fuel-map
    ggggg
    end
    shelter gallery 5,1
    patch track 1 2,1
    fire 1,1 20W 0
    fire 1,1 20W 40E
    fire 1,1 0

With `track` cleared, the first two fires still reach `gallery`, in under four hours. Each has only
half an hour of west wind, which would take it 4.5 metres into the 30-metre break, and the rest would
take 14 hours in still air. But the model takes them across as if that wind had held, the first in a
calm and the second against a strong east wind. Only the third fire, which never has a wind, is held back.

## What's proved, and what's tested
**Proved,** for every run that gives an answer
- No plan can be made that clears a protected cell or a shelter, or whose patches need more workdays
  than are available. A patch is refused only for one of those reasons, or because it's already in
  the plan.
- The cells that must be left alone are just those of your `protect` and `shelter` lines. The
  workdays, and each patch's days and cells, are as you wrote them.
- A plan clears all of its own patches and nothing else. So protected cells and shelters keep their
  fuel in `rank`, `days`, `compare` and `map`.
- The fast version's arrival ticks are exactly the plain version's. Both are those of the rules of
  spread in [src/scenes.stet](src/scenes.stet), and they're the ticks that `map` draws from.
- Clearing more patches never makes a fire arrive sooner, anywhere, even after rounding.
- Every plan faces the same fires. Each count in `rank`, `days` and `compare` is the number of those
  fires that reach that shelter under that row's plan, by the rules of spread. The shortcuts under
  "Speed", the limits and `--include` never change a plan's counts.
- With `--include`, every listed plan has all the patches that you named, apart from the row for
  nothing cleared.
- The limits are just those of your `limit` lines, and each allows its percent of all the fires,
  rounded down.
- If a report says that the limits are kept with nothing cleared, they are. If it says that they can
  be kept in some number of workdays, an allowed plan keeps them in that many, and after a complete
  search none is quicker. If it says that no allowed plan does, none does. With `--include`, those
  two verdicts are true of the plans that have the patches that they name.
- The time in a report's heading is exactly the time for which its fires were followed.
- The ticks that a report gives are the one that its fires were followed in, and the shortest that
  fits.
- With `--share`, the only report that's printed is the one for sharing. It's made only from counts
  of fires, days and plans, the patches' numbers, the limits, that time and those two ticks, and from
  no name or map.

**Where the proofs stop, and what's only tested**
- Wording and layout. The proofs cover the numbers and verdicts behind a report, but not writing them
  out: its table, totals, Over, stars, percentages, names, hours and minutes, notes and warnings, or
  `map`'s picture.
- Which plans are listed, and in what order. That includes that a complete search finds the best,
  that the included patches alone are ranked, the number of plans tried, and that the workdays that
  a partial search or `compare` gives for keeping the limits are the fewest of any plan tried.
- That renaming or moving the shelters changes nothing in a report for sharing, so long as every
  plan's counts stay the same.
- That a message about the site file has no name or place, and that with `--share`, nor has one about
  a plan or a file that can't be read. An unknown command or option is repeated as you typed it.
- The rest of reading the site file: splitting it into lines, the maps, fuels, winds and other
  settings, and drawing the fires. Also that each shelter's name and number go with its own cells,
  and that a `limit` line is accepted if it's right, and refused if it's a shelter's second.
- What a private report says of the site: the number of protected cells, whether there's a slope map,
  and whether fires are drawn from the whole map.
- Reading the command line and passing it on: the word `--share`, the plans that you give to
  `compare`, `--plan` and `--include`, and refusing a second `--plan` or `--include`.
- The formulas for how rate, slope and wind set the time from one cell to the next. It's proved that
  a lower rate never takes less time, and that a rate of 0 is never crossed. That they're the
  formulas in NOTES.md is tested, against a separate version that's written from that page.
- That the processor's vector instructions give the answers that are proved of the source.
  `test/vectors.sh` runs `check` on optimized builds with and without AVX-512. A processor that has
  no AVX-512 only tests the other kind.
- That a run ends, and doesn't panic. Indexes and sums that the compiler can't prove safe are checked
  as the program runs.

Claims are beside the code that they're about, and the longer arguments are in
[src/proofs/](src/proofs). `stet doc FILE --code` prints a file without them.

## Speed
Clearing never speeds a fire up, so most plans can be settled without spreading the fires again.
1. Every fire is spread once with nothing cleared, 32 at a time in 16-bit lanes
   ([src/lanes.stet](src/lanes.stet)). That gives its route to each shelter that it reaches.
2. Under a plan, the fire still reaches the shelter if a known route is still quick enough. It
   doesn't if the plan has patches that are known to stop it ([src/threats.stet](src/threats.stet)).
3. Otherwise the lanes run backward from the shelter, each with its own fire and plan. They find a
   new route, or the patches that stop the fire ([src/answers.stet](src/answers.stet)).

These times are for four cores with AVX-512. The season's site has 512 fires on 256 by 256 cells,
six shelters and 27 patches, and `awk -f test/season.awk` prints it.

| `rank` on | Plans | Time | Memory |
|-|-|-|-|
| the example | 76 | 6 ms | 5 MB |
| the season's site, with `--tries 100` | 1,226 | 33 ms | 27 MB |
| the season's site | 92,992 | 100 ms, or 124 ms with AVX2 | 31 MB |
| the season's site, with `--tries 100000` | 781,674 | 1.4 s | 112 MB |

With a limit of 20% on each of the season's shelters, `rank` takes no longer, and finds a plan that
keeps them all. `days` takes about as long as `rank`, however many workdays there are. With
`--include cross-track`, `rank` tries 42,643 plans in about 60 ms.

Memory grows with the fires that reach shelters, with the patches in their way, and with `--tries`.
30,000 fires on 96 by 96 cells took 4 s and 150 MB. 20 shelters with 160 one-day patches, and the
workdays to clear them all, took 10 s and 115 MB.
