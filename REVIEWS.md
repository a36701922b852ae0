# Reviews

## 2027-01-06, at 479dcfb

**No bug found.**

### What I tried, on the built program
- A separate Python model, on 4,000 generated files (60,000 days) that mix steps, ramps, spills,
  losses, gains and withdrawals in six sets of units, with many ties and full or empty lakes. Every
  release, deciding rule, spill, withdrawal and conflict's wording agreed, and every day added up.
- Curves, seasons and spans against exact fractions, on 50,000 days, over new years and 29 February.
- 6,000 mutations of the example's rules, through `run` and `explain`, and 6,000 files of the largest
  and smallest numbers. About a quarter ran, the rest were refused or stopped, and none panicked.
- Odd numbers, dates, quotes and line ends; names that match columns; each file given twice over; a
  link, pipes and a full disk; and the CSV fed back in as inflows, which gave the same run.
- A century with 200 conflicting rules, with 300 losses and withdrawals, with a table of 100,000
  points and with 200 long spans, each in under 10 s. The example's rules with a step took 12 s for
  the years 1 to 9999.

### For the owner to decide
None of these breaks what README.md or NOTES.md says, but each could hurt a user. The worst is first.
Unless it's given, `volume_per_flow` is 1, and 1 to 4 have `release_step = 5`.

1. **A ramp that's smaller than the step holds the gate, even until the lake is dry.** With 200
   stored, no inflow, `before release = 40`, `ramp down 4` and `prefer 0`, it releases 40 for five days
   and empties the lake. There's no conflict until day 6, and `check` finds no mistake. Likewise,
   `ramp up 4` holds the gate at 10 against an inflow of 30 until the lake overflows. Should such a
   ramp be refused, or warned of?
2. **The release can't be dialed in on the days that matter most, and nothing marks them.** With a
   step added to the example, its flood gives 106.333333 on 7 April and 112 on the 9th. Even the lowest
   rule can do it: `at least 12` gives 15, but 12 once a lower rule says `at most 10`. So can a lower
   withdrawal: with 30 stored, `at least 12` and `take 30`, the release is 12.
3. **A millionth can cost a whole step.** `at least 20 / 3 * 3` comes to 20.000001, so it releases 25.
   Should a limit that's so near a step count as on it?
4. **A full lake can raise the next day's `ramp down` on a day with no spill.** Take a full lake,
   `before release = 30`, `ramp down 5`, and a preferred flow of 31 and then 0. An inflow of 31 on the
   first day gives releases of 35 and 30. A larger one of 32 spills 1, and gives 35 and 25. With room
   in the lake, 31 gives 30 and 25. Should rule 9 cover the step that a full lake forces?
5. **A gauge's mark for a missing reading is taken as water.** With 100 stored and a
   `volume_per_flow` of 0.0864, inflows of 10 and -999 leave 14.55, with no warning.
6. **A negative `before release` is accepted,** although a negative `before spill` isn't. With -20 and
   `ramp up 4`, the first day releases 0 and reports that the rule "asked for at most -16".
