# Reviews

## 2027-01-09, at 2976bc2
**No bug was found.**

### What was tried, on the built program
- 4,000 small random sites, against a separate model written from NOTES.md and README.md, which
  spreads every fire under every allowed plan. `rank`, `days` and `compare` agreed with it, with and
  without limits and `--include`, on counts, days, Over, stars, order, plans left out, the number
  tried and the verdict on the limits. Partial searches listed only true rows. Clearing changed a
  count on 883 of the sites. Their fires were written out, so drawn fires had only spot checks.
- Odd site files: one given twice, cut short at about 1,500 places, or read from a pipe; CR LF, stray
  line breaks, a byte order mark, Latin-1, names outside ASCII, odd rates and the largest settings.
- Odd command lines: `--include` twice, empty, protected or over the workdays, misplaced `--share`,
  and a full or closed output. No report or refusal with `--share` had a name or a place.
- Large sites: 2,000 by 2,000 cells (7 s, 760 MB), 1,024 patches (3 s), 1,080 spells (10 s), mazes,
  and a million fires on a small map. The slowest was 60 shelters with 240 one-day patches and the
  days to clear them all (36 s). Thirty runs of one search gave the same report.

### For the owner to decide
None of these breaks a written rule, but each could mislead a ranger.

1. **A partial search can miss a plan that saves every shelter, even with far more `--tries`.** Take
   the season's site, with `workdays 8`, every cleared rate 0, `spells 144`, `tick-seconds 4`,
   `starts 230,1:256,256` and a 10% limit on each shelter. Replace its three tracks with one down
   column 222, in eight one-day lengths, from `patch t1 1 222,1:222,32` to `t8`. `compare` gives
   `t1+…+t8` a total of 0. `rank`'s best has 2,048, with every fire reaching four shelters, and it
   says `No plan that was tried keeps the limits.` It's the same with `--tries 1000000`. The report
   does say that it's partial, but its only advice is to raise `--tries`. Should it, or README, also
   say to try a break that only works whole with `compare` or `--include`, or as one patch?
2. **The example's best plan mostly delays fires.** It takes the total from 893 to 124 within six
   hours, but from 1,332 to 969 within twelve, and from 1,520 to 1,448 within a day (`spells 24` and
   `48`, with `tick-seconds 4`). You chose six hours, and reports warn of this, but not of its size.
3. **A site file that's cut short between statements can be read without a warning.** Cut the example
   after the fuel map's `end`, and it's taken as flat: another plan comes first, with a total of 38
   in place of 124. If its `protect` lines are last and are lost, `the-gap` is allowed, though it
   touches the spring. Should a private report say that the land is flat, and how many cells are
   protected?
4. **With `--include`, the verdict on the limits doesn't mention the promised work.** With README's
   two limits, the example needs 5 workdays. `--include east-track` says `The limits can be kept in 8
   workdays.`, and `--include plains-track` says that no plan that was tried keeps them. Both are
   true and README explains them, but someone who's only given the report may not see that the promise
   is the cause. This goes with the open question in NOTES.md.
