# Reviews

## 2027-01-06, at 479dcfb

**No bug found.**

### What I tried, on the built program
- A separate Python model, on 4,000 generated files (60,000 days) that mix steps, ramps, spills,
  losses, gains and withdrawals in six sets of units, with many ties and full or empty lakes. Every
  release, deciding rule, spill, withdrawal and conflict's wording agreed, and every day added up.
- Curves, seasons and spans against exact fractions, on 50,000 days, over new years and 29 February.
- 6,000 mutations of the example's rules, through `run` and `explain`, and 6,000 files of the largest
  and smallest numbers. About a quarter ran, the rest were refused or stopped, and none panicked.
- Odd numbers, dates, quotes and line ends; names that match columns; each file given twice over; a
  link, pipes and a full disk; and the CSV fed back in as inflows, which gave the same run.
- A century with 200 conflicting rules, with 300 losses and withdrawals, with a table of 100,000
  points and with 200 long spans, each in under 10 s. The example's rules with a step took 12 s for
  the years 1 to 9999.

### For the owner to decide
None of these breaks what README.md or NOTES.md says, but each could hurt a user. The worst is first.
Unless it's given, `volume_per_flow` is 1, and 1 to 4 have `release_step = 5`.

1. **A ramp that's smaller than the step holds the gate, even until the lake is dry.** With 200
   stored, no inflow, `before release = 40`, `ramp down 4` and `prefer 0`, it releases 40 for five days
   and empties the lake. There's no conflict until day 6, and `check` finds no mistake. Likewise,
   `ramp up 4` holds the gate at 10 against an inflow of 30 until the lake overflows. Should such a
   ramp be refused, or warned of?
2. **The release can't be dialed in on the days that matter most, and nothing marks them.** With a
   step added to the example, its flood gives 106.333333 on 7 April and 112 on the 9th. Even the lowest
   rule can do it: `at least 12` gives 15, but 12 once a lower rule says `at most 10`. So can a lower
   withdrawal: with 30 stored, `at least 12` and `take 30`, the release is 12.
3. **A millionth can cost a whole step.** `at least 20 / 3 * 3` comes to 20.000001, so it releases 25.
   Should a limit that's so near a step count as on it?
4. **A full lake can raise the next day's `ramp down` on a day with no spill.** Take a full lake,
   `before release = 30`, `ramp down 5`, and a preferred flow of 31 and then 0. An inflow of 31 on the
   first day gives releases of 35 and 30. A larger one of 32 spills 1, and gives 35 and 25. With room
   in the lake, 31 gives 30 and 25. Should rule 9 cover the step that a full lake forces?
5. **A gauge's mark for a missing reading is taken as water.** With 100 stored and a
   `volume_per_flow` of 0.0864, inflows of 10 and -999 leave 14.55, with no warning.
6. **A negative `before release` is accepted,** although a negative `before spill` isn't. With -20 and
   `ramp up 4`, the first day releases 0 and reports that the rule "asked for at most -16".

## 2027-01-06, a second review, at da9e238

**No bug found.**

### What I tried, on the built program
- A separate Python model that works values out on demand, on 8,000 generated files. Their `let`s,
  conditions, look backs, losses, withdrawals and rules use each other at random, in shuffled order,
  with few brackets, comments between any two words, and names such as `take`, `loss` and `min`. It
  agreed on all 1,819 that have a circle, on the day that 2,454 stopped, and on every value of the other
  3,727. So did the table at each `--places`, the report's totals, and `explain`'s values and ranges.
- 3,000 runs that rest on an intake or a lowest storage, in five sets of units.
- Wrong and reordered options, odd file names, closed output streams, huge exponents, and each of the
  example's files cut short at every byte. None panicked.
- A circle of 100,000 values, 700 values that each use all the earlier ones, 16,000 inputs, `explain`
  with 20,000 rules, and a century with 300 `--show`s or 900 `else if`s. The longest took 3 s.

### For the owner to decide
Each of these follows from what README.md or NOTES.md says, but could hurt a user. The worst is first.
Unless it's given, `volume_per_flow` is 1.

1. **A flood of two days can still drain the lake.** Take a full lake of 1000, `before release = 40`,
   `ramp up 10  ramp down 10` and `prefer inflow`. Inflows of 40, 300 and then 20 a day leave 970. With
   a second day of 300, the next releases are 290, 280, 270 and 240, and the lake is empty. `ramp up`
   starts from the first day's spill, so the second 300 counts as chosen, with a spill of 0. With room
   in the lake, the release never passes 60. Should rule 9 reach past the next day?
2. **The order of a product can silently make a loss 0.** With a `volume_per_flow` of 86400, 5 mm off
   50 km² is 250,000 m³ a day, which `loss evaporation = 50e6 * 5 / 1000 / volume_per_flow` gives. But
   `5 / 1000 / volume_per_flow * 50e6` loses nothing, since each quotient is rounded to 6 places. Should
   a value be rounded only once, or such a rounding be warned of? The same 6 places refuse a
   `volume_per_flow` of 0.0000864, which is the one for m³/s and km³.
3. **A top rule that keeps a lowest storage is undone by a lower withdrawal, with no conflict.** With 60
   stored and no inflow, take `at most max(0, storage + inflow - 50)`, then a withdrawal with
   `take 10  above 50`, and then `at least 10`. Both of the first two guard 50, but the day ends at 40.
   Taking today's withdrawal off the rule's limit is refused as a circle. Should a rule be able to limit
   the storage?
4. **A damaged file of inflows can run with no warning.** A last row that's cut from `285` to `28` is
   read as 28. Under `date,inflow,note`, the row `2027-01-02,1,500` is an inflow of 1. If the last two
   rows have a ditto mark (`"`) as their note, they're one quoted cell, and the last day is dropped. All
   three are valid CSV. Should a missing last line end, or a cell with a line break, be noted?
5. **A drought can stop a whole run, which then prints nothing.** An inflow of -0.01 does so once the
   lake is empty, and records of net inflow have such days. So does `let share = 10 / inflow` on a day
   with no inflow, although the only rule that uses it says `when inflow > 0`.
6. **`before storage` and `before end_storage` aren't checked.** With 500 stored of 1000, they may be -4
   and 5000. `prefer end_storage[-1] - storage`, which is 0 on any later day, then empties the lake on
   the first.
7. **Rounding alone can be reported as a conflict.** With a `volume_per_flow` of 1.983471, 124.582
   stored, `take 10  above 85.447`, and four dry days before an inflow of 10, the withdrawal "asked for
   10 but got 9.999999". That happened in 10 of 301 such runs in those units, and in none in the others.
