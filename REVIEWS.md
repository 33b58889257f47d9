# Reviews

## 2027-01-09, at 2976bc2
**No bug was found.**

### What was tried, on the built program
- 4,000 small random sites, against a separate model written from NOTES.md and README.md, which
  spreads every fire under every allowed plan. `rank`, `days` and `compare` agreed with it, with and
  without limits and `--include`, on counts, days, Over, stars, order, plans left out, the number
  tried and the verdict on the limits. Partial searches listed only true rows. Clearing changed a
  count on 883 of the sites. Their fires were written out, so drawn fires had only spot checks.
- Odd site files: one given twice, cut short at about 1,500 places, or read from a pipe; CR LF, stray
  line breaks, a byte order mark, Latin-1, names outside ASCII, odd rates and the largest settings.
- Odd command lines: `--include` twice, empty, protected or over the workdays, misplaced `--share`,
  and a full or closed output. No report or refusal with `--share` had a name or a place.
- Large sites: 2,000 by 2,000 cells (7 s, 760 MB), 1,024 patches (3 s), 1,080 spells (10 s), mazes,
  and a million fires on a small map. The slowest was 60 shelters with 240 one-day patches and the
  days to clear them all (36 s). Thirty runs of one search gave the same report.

### For the owner to decide
None of these breaks a written rule, but each could mislead a ranger.

1. **A partial search can miss a plan that saves every shelter, even with far more `--tries`.** Take
   the season's site, with `workdays 8`, every cleared rate 0, `spells 144`, `tick-seconds 4`,
   `starts 230,1:256,256` and a 10% limit on each shelter. Replace its three tracks with one down
   column 222, in eight one-day lengths, from `patch t1 1 222,1:222,32` to `t8`. `compare` gives
   `t1+…+t8` a total of 0. `rank`'s best has 2,048, with every fire reaching four shelters, and it
   says `No plan that was tried keeps the limits.` It's the same with `--tries 1000000`. The report
   does say that it's partial, but its only advice is to raise `--tries`. Should it, or README, also
   say to try a break that only works whole with `compare` or `--include`, or as one patch?
2. **The example's best plan mostly delays fires.** It takes the total from 893 to 124 within six
   hours, but from 1,332 to 969 within twelve, and from 1,520 to 1,448 within a day (`spells 24` and
   `48`, with `tick-seconds 4`). You chose six hours, and reports warn of this, but not of its size.
3. **A site file that's cut short between statements can be read without a warning.** Cut the example
   after the fuel map's `end`, and it's taken as flat: another plan comes first, with a total of 38
   in place of 124. If its `protect` lines are last and are lost, `the-gap` is allowed, though it
   touches the spring. Should a private report say that the land is flat, and how many cells are
   protected?
4. **With `--include`, the verdict on the limits doesn't mention the promised work.** With README's
   two limits, the example needs 5 workdays. `--include east-track` says `The limits can be kept in 8
   workdays.`, and `--include plains-track` says that no plan that was tried keeps them. Both are
   true and README explains them, but someone who's only given the report may not see that the promise
   is the cause. This goes with the open question in NOTES.md.

## 2027-01-09, at 173f096
**No bug was found.** This review looked where the one above didn't.

### What was tried, on the built program
- **Drawn fires, `map` and partial searches,** on 1,125 random sites of up to 36 by 30 cells, 72
  fires and 15 patches. Each fire's start and winds were read from `map`, and spread by a separate
  model written from NOTES.md. All 45,000 pictures agreed with it. So did `rank` and `days`, with and
  without limits, `--include`, `--share` and AVX-512. Clearing changed a count on 693 sites, 666
  searches were partial, and 84 tried over 1,024 plans. The model took its choice of plans in a
  partial search from the code, since NOTES.md doesn't give it in full.
- **The draws themselves,** over 6,000 fires. Starts, weights, changes of wind, veers and speeds came
  as often as NOTES.md says. More fires, more spells, a fire of your own or a new patch left the
  earlier draws alone, and four seeds shared no fire.
- **Odd input:** 1,771 copies of the example with one word swapped for an extreme or wrong one,
  keywords as names, many mistakes at once, a link, a report piped back in, and stray words beside
  `--share`. There was no panic, and no name under `--share`.
- **Hard searches.** The season's site gave the same report on one core, and inside 2,000 by 2,000
  cells of rock (0.4 s). The slowest had 64 crossing lengths of track as its patches, and fires
  followed for a day: 31 s with 12 workdays, and 46 s with 20. The example with 65,535 spells took
  6 s and 2.3 GB.

### For the owner to decide
None of these breaks a written rule. The first two can tell rangers that no clearing is needed.

1. **A larger map can keep the limits with no work.** Drawn fires start anywhere with fuel, and a limit
   is a share of them all, even those that start too far off to arrive. With README's two limits, the
   example needs 5 workdays, and 70% of fires reach `overhang`. Add flat grass to the east and south,
   up to 200 by 200 cells, and that's 3%, with `The limits are kept with nothing cleared.` The ground
   near the shelters is the same. It works the other way too: no fire comes from off the map, so
   cutting the example to 46 columns takes `lookout` from 59% to 39%. Should README say that a percent
   depends on the map's edges and on `starts`, and how to choose them?
2. **A longer tick slows every fire, with no warning.** Each crossing is rounded up to whole ticks.
   Give each of the season's shelters a 25% limit. Four are over, the total is 724, and the report says
   `The limits can be kept in 9 workdays.` Add `tick-seconds 60`, and the total is 570, with `The
   limits are kept with nothing cleared.` At 10 seconds it says 8 workdays. README only says to raise
   the tick for longer fires, and a report doesn't give it. Should README say to keep it as short as
   will fit, or a report warn when crossings take only a few ticks?
3. **One spell of wind can carry a fire over a break, hours after it has dropped.** A try keeps its
   spell's pace to the end. Take one row of five 30-metre cells of `fuel g 3 0.03`, with cell 2 cleared
   and a shelter in cell 5. `fire 1,1 20W 0` reaches the shelter in under four hours, as it would if
   the wind had held. So does `fire 1,1 20W 40E`. Half an hour of that wind would only take it 4.5
   metres into the break, and the rest would take 14 hours in still air. So breaks can look worse than
   they are in changing winds.
4. **Fires that start on cleared ground count against a plan, even at a cleared rate of 0.** On 9 by 9
   cells of grass, clear all but the shelter in the middle. 43 of 512 fires still reach it, as they
   start in it or next to it, so no plan could keep a limit under 9%. Should README say that `starts`
   can leave that ground out?
