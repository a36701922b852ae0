# sluice

Sluice is for people who decide how much water a dam lets out. You write the dam's rules in a small
language and give each one a priority. Sluice runs them day by day against a file of inflows. For each
day it tells you the release, the storage and the rule that decided it, and it reports every rule that
couldn't be met.

## A first run

This reservoir holds 100 and begins with 60. The town below it floods if the release is above 40, and
the fish need at least 10. Within those limits, the operator would like to let out just what comes
in. These rules are in `example/small.rules`:

    reservoir { capacity = 100  start_storage = 60  volume_per_flow = 1 }

    rule town priority 1 { at most 40 }
    rule fish priority 2 { at least 10 }
    prefer inflow

The numbers are in any units that you like. `volume_per_flow = 1` says that a flow of 1 carries a
volume of 1 in a day. Four days of inflows are in `example/small.csv`:

    date,inflow
    2027-04-01,4
    2027-04-02,25
    2027-04-03,70
    2027-04-04,90

Build the program and run it from the top of this project. The first build takes a few minutes,
because it also checks the proofs and runs the tests.

    stet release -o out/sluice
    out/sluice run example/small.rules example/small.csv

The run prints this:

    date        inflow  release  end storage  decided by   unmet
    2027-04-01    4.00    10.00        54.00  fish
    2027-04-02   25.00    25.00        54.00  (preferred)
    2027-04-03   70.00    40.00        84.00  town
    2027-04-04   90.00    74.00       100.00  (full)       town

    Conflicts
    2027-04-04  town asked for at most 40 but got 74 because the reservoir is full

    Days decided
    town         1
    fish         1
    (preferred)  1
    (full)       1

    Water account, in volumes
      start storage   60
    + inflow         189
    - release        149
    = end storage    100

On the first day, the fish rule raises the release to 10. On the second, no rule is in the way, so the
release is the preferred one. On the third, the town rule holds it to 40, and the lake rises. On the
fourth, the lake fills and 74 has to leave. The town rule can't be met, so that's reported as a
*conflict*. The account at the end shows where all of the water went.

## How far to trust it

Some of the program is proved, which means that it's checked for every possible input. In any run that
finishes, it's proved that no water appears or vanishes, that a rule never gives way to a lower one,
and that the rules' conflicts are exactly the limits that weren't met. Reading the files, working out
the numbers in your rules and printing the results are only tested. The exact lists are at the end,
under [What's proved](#whats-proved) and [What's only tested](#whats-only-tested).

**A rule limits the release, and not the storage.** So a lower withdrawal, which pumps water straight
from the lake, can take it below a level that a rule guards, with no conflict. There's an example under
[Losses and withdrawals](#losses-and-withdrawals).

# Reference

These words are used throughout, and each has more said of it below.

- The *release* is all the water that goes down the river in a day. It's a flow, as the inflow is. The
  *storage* is the water in the lake, which is a volume.
- A *limit* is one line of a rule, such as `at least 10`. A *ramp* is a limit on how far the release
  changes from one day to the next.
- The *spill* is the part of a release that only left because it wouldn't fit in the reservoir.
- The *step* is for a gate that can only be set to multiples of some flow, such as 5.
- A *loss*, such as evaporation, and a *withdrawal*, such as a city's supply, leave the lake without
  going down the river.

## The commands

`example/alder.rules` is a fuller set of rules to try them on.

    out/sluice run example/alder.rules example/april.csv
    out/sluice run example/alder.rules example/april.csv --show pool --show drought --places 1
    out/sluice run example/alder.rules example/april.csv --csv
    out/sluice explain example/alder.rules example/april.csv 2027-04-09
    out/sluice check example/alder.rules

`run` prints a table of days, the conflicts, how many days each rule decided, and the water account.
The table is rounded to 2 decimal places, or to as many as `--places` says. `--csv` prints every number
exactly, with the volumes.

`--show` adds a column for a named value. With `--csv`, it's refused if the name is exactly that of
another column, whether a standard one or an earlier `--show`.

`explain` shows one day's values and how each rule narrowed the range. `check` only reads the rules.

The exit code is 0 even if there are conflicts, 1 for a mistake in a file or a day that can't be
worked out, 2 for a wrong command line or an unreadable file, and 3 if output was lost. A closed
pipe, as with `| head`, ends it quietly with 141.

## The inflows

This is a CSV file with a header. It needs the columns `date`, as in 2027-04-01, and `inflow`, and a
row for every day, in order. A negative inflow takes water out.

Gauges often mark a missing reading with -999, -9999 or a longer run of nines. In `inflow` or an
`input`'s column, such a number is refused, however it's spelled. **Other marks aren't caught.** A
-99, a -999.9 or a 9999 is taken as a real reading.

## The rules

    reservoir { capacity = 120  start_storage = 84  volume_per_flow = 0.0864 }

    table level { 0: 200, 60: 224, 120: 233.5 }
    curve fish_flow step { apr 10: 22, jun 16: 12 }
    let pool = level(storage)
    before release = 14

    rule dam_safety priority 1 { when pool > 232  at least inflow }
    rule fish       priority 2 { at least fish_flow }
    rule riverbanks priority 3 { ramp up 40  ramp down 15 }
    prefer inflow

Statements may come in any order, line breaks don't matter, and `#` begins a comment.

| Statement | Meaning |
|-|-|
| `reservoir { … }` | The three numbers above are required, and `release_step` is optional (see below). `volume_per_flow` is the volume that one unit of flow carries in a day: 86400 for m³/s and m³, or 1.983471 for cfs and acre-feet. |
| `rule NAME priority N { … }` | Priority 1 is the highest. It may begin with `when CONDITION`, and then has one or more limits. |
| `loss NAME = FLOW` | Water that leaves before any rule has its say, such as evaporation. See below. |
| `withdrawal NAME priority N { … }` | Water that's pumped from the lake. It has `when CONDITION`, `take FLOW` and `above STORAGE`, of which only `take` is required. |
| `prefer FLOW` | The release to aim for within what the rules leave. Without it, that's 0, which saves water. |
| `let NAME = VALUE` | A named number or condition, worked out each day. |
| `input NAME` | A named number from that column of the inflows. |
| `curve NAME { apr 1: 5, … }` | A named number that follows straight lines between dates, and on over the new year. |
| `table NAME { 0: 200, … }` | A lookup, used as `NAME(key)`, with straight lines between rising keys. A key outside them stops the run. |
| `curve NAME step { … }`, `table NAME step { … }` | Each value holds until the next point. A table's last value holds from there up. |
| `before NAME = 14` | What a value was on every day before the first: a number, `true` or `false`. Any value that's looked back on needs one, and a ramp needs `before release`. For `storage` and `end_storage` it has to be from 0 to the capacity, and for `release`, `spill` or a withdrawal it can't be negative. |

| Limit | The release has to be |
|-|-|
| `at least X`, `at most X`, `exactly X` | just that |
| `ramp up X` | at most yesterday's release, less yesterday's spill, plus X |
| `ramp down X` | at least yesterday's release, less yesterday's spill, less X |

A negative ramp stops the run.

| In a value | Meaning |
|-|-|
| `1_500`, `0.25`, `1e6` | Numbers have 6 decimal places, and go up to about 9 trillion. |
| `+ - * /`, `< <= == != >= >`, `and or not`, `true false`, `if C then A else B` | As usual. |
| `min(…)`, `max(…)`, `sum(…)`, `mean(…)` | Functions of two or more numbers, or of a span of days. One number, as in `mean(inflow[-7])`, is refused. |
| `abs(X)` | X without its sign. |
| `NAME[-1]` | Its value yesterday, and `[-7]` a week ago. |
| `mean(NAME[-6..0])` | Its mean over a span, from six days ago to today. Also for `min`, `max` and `sum`. `[-1..-1]` is a span of one day. |
| `during nov 1 to feb 28` | Whether today is in that season, including both ends. |
| `inflow`, `release` | Today's flows. |
| `spill` | The part of today's release that only left because it wouldn't fit. See below. |
| `storage`, `end_storage` | The volume at the start of today, and at its end. |
| `capacity`, `volume_per_flow` | The reservoir's numbers. |
| `year`, `month`, `day`, `weekday`, `season_day` | Today's date. Monday is 1, and `season_day` runs from 1 to 365. |

Values can't depend on each other in a circle, unless it goes through an earlier day. `release`,
`spill` and `end_storage` depend on the rules, so a rule can use `release[-1]` but not `release`. In
curves, seasons and `season_day`, 29 February counts as the 28th.

## Exact arithmetic

`+ - * /` are worked out exactly, through any brackets and minus signs, so the order of a product's
factors and divisors doesn't matter. The result is rounded once, to 6 places with ties away from 0,
where it's put to any other use: as a named value, a limit, a `take`, the `prefer`, a side of a
comparison, a branch of an `if`, a function's argument or a table's key. Only that result can be too
large. Functions, tables and curves give 6 places.

**A tiny number loses its digits in a `let`.** With a `volume_per_flow` of 86400,
`let depth = 5 / 1000 / volume_per_flow` is 0, and so is `depth * 50e6`. Write the whole product in one
expression: `5 / 1000 / volume_per_flow * 50e6` is 2.893519.

A product's time grows with the square of its length, so one of 100,000 factors takes about 4 seconds
for each day.

## How a day is decided

1. The range starts as what's possible: at least what wouldn't fit in the reservoir, and at most all
   the water there is, once any losses and withdrawals have had theirs.
2. Each limit narrows it, from the highest priority down, and within a rule in the order they're
   written. One that's out of reach gets the nearest permitted flow, which is then the only one left,
   and is reported as a conflict.
3. The release is the flow in the range that's nearest to the preferred one.
4. If there's a `release_step`, the release is rounded to it, within the range.

The deciding rule is the one whose limit the release sits on, before rounding. After a conflict,
that's the limit that the first conflict ran into. If it isn't a rule's, it's shown as `(full)`,
`(empty)` or `(zero)`, and if no limit was reached, as `(preferred)`. A conflict's cause is the limit
that put that end of the range where it is. One that narrowed nothing is never the cause.

## Spills and ramps

Overflow is part of the release, since the river gets all of it. Limits, conflicts, the deciding rule,
the water account and `release[-1]` all go by the whole release.

`spill` is the day's release, less the release that the same limits and preferred flow would have
given had the range begun at 0, and not at what wouldn't fit. So if the rules would have let the
flood through anyway, it's 0. `--show spill` shows it, and `explain` lists it on days when it isn't 0.

Nobody chose a spill, so both ramps leave it out. Say a full reservoir with `ramp down 10` released 40
yesterday, and gets 300 today. It releases all 300, of which the rules asked for 30, so the spill is
270. Tomorrow `ramp down 10` asks for at least 20, and a `ramp up 10` would allow up to 40. So a flood
may have a conflict with `ramp up` on each of its days.

On the first day, both ramps start from `before release`, less `before spill` if that's given. A
ramp doesn't need `before spill`, but a look back such as `spill[-1]` does. It's refused if it's
negative, or above `before release`.

## The gate's step

    reservoir { capacity = 120  start_storage = 84  volume_per_flow = 0.0864  release_step = 5 }

`release_step` is a flow, written as a plain number above 0, anywhere in the block. It needn't be
whole. It isn't a named value, and the word can still be a name.

Each day's release is then rounded to the nearest multiple of it, and a tie goes up. But rounding
never breaks a rule's limit, overfills the reservoir or takes water that isn't there. If the nearest
multiple would, the release goes to the one on its other side. **If the range has no multiple, the
release isn't rounded.** A rule's conflict leaves just one flow, so that day's release is never moved.

| With a step of 5 and these limits | Preferred | Release | Decided by |
|-|-|-|-|
| none | 37.4 | 35 | `(preferred)` |
| none | 37.5 | 40 | `(preferred)` |
| `at least 12` | 0 | 15 | that rule |
| `at most 64` | 63 | 60 | `(preferred)` |
| `at least 11  at most 14` | 12 | 12 | `(preferred)` |
| 37 wouldn't fit | 0 | 40 | `(full)` |
| 37 wouldn't fit, and `at most 30` | 0 | 37 | `(full)`, with a conflict |

A ramp that's above 0 and below the step couldn't take the gate from one step to the next, so it's a
mistake. If it's written as a plain number, it's refused before the run, and by `check`. Any other
stops the run on a day when its rule applies and it comes to that. A ramp of 0 holds the gate.

The river gets the rounded release, so the table, the CSV, the storage, the water account, `release`,
look backs and the next day's ramps all go by it. Losses and withdrawals aren't rounded. The last row
of `explain` has the preferred flow as it was worked out, and then the rounded release.

Rounding isn't a conflict or a spill: those and the deciding rule are worked out before it. After a
day with a spill, a ramp starts no higher than the gate would have been set had all the water
fitted. Say the rules ask for 30, and 301 wouldn't fit. The release is 305 and the spill is 271, and
tomorrow's ramps start from 30, and not from 34.

## Losses and withdrawals

    reservoir { capacity = 1000  start_storage = 440  volume_per_flow = 2 }
    loss evaporation = 5
    rule       fish  priority 1 { at least 20 }
    withdrawal city  priority 2 { take 30 }
    rule       boats priority 3 { at least 30 }
    withdrawal canal priority 4 { take 25  above 200 }

With an inflow of 10 a day, that gives these days, and these conflicts among others:

    date        inflow  release  evaporation   city  canal  end storage  decided by  unmet
    2027-08-01   10.00    30.00         5.00  30.00  25.00       280.00  boats
    2027-08-02   10.00    30.00         5.00  30.00   0.00       170.00  boats       canal
    2027-08-03   10.00    30.00         5.00  30.00   0.00        60.00  boats       canal
    2027-08-04   10.00    20.00         5.00  15.00   0.00         0.00  (empty)     city, boats, canal

    2027-08-02  canal asked for 25 but got 0 because of boats
    2027-08-03  canal asked for 25 but got 0 because the water is too low
    2027-08-04  city asked for 30 but got 15 because of fish

A loss and a `take` are flows, and can be any value, such as `area(storage) * pan / volume_per_flow`.
A negative loss is a gain, such as rain, and a negative `take` stops the run. While its `when` is
false, a withdrawal asks for 0, and `take` isn't worked out. `above` is the storage at its intake: a
plain number from 0 to the capacity, or 0 if it's left out. A withdrawal can't share a priority or a
name with a rule or another withdrawal. `loss`, `withdrawal`, `take` and `above` can still be names.

1. The day's water is the storage, as a flow, plus the inflow and the gains. If that's below 0, the
   run stops. The other losses take theirs in written order, each cut to what's left, with no conflict.
2. A range from 0 to the water left goes down the priorities, and rules narrow it as usual. A
   withdrawal gets as much as it can of what it asks, while leaving the range's lower end plus its
   `above`, as a flow. The upper end is then cut to the water left.
3. The release, its deciding rule, the rules' conflicts and the spill are worked out afresh, as if the
   inflow were less the losses and withdrawals. So even the lowest withdrawal lessens an overflow.
   `inflow` itself doesn't change.

Each name stands for the flow that was really lost or got, and works with `before`, look backs,
`--show` and `explain` as a `let` does. Rules and withdrawals may use today's losses, and `prefer` may
also use today's withdrawals. It's a circle if a loss needs any of today's losses, or if a loss, a
rule or a withdrawal needs today's withdrawals or release. In the refusal, `(losses)` and
`(withdrawals)` stand for steps 1 and 2.

A withdrawal that gets less than it asked for has a conflict, but never decides the day. Its reason is
the rule that set the lower end, if it would have got more with that end at 0. Otherwise it's
`the water is too low` if its `above` isn't 0, and `the reservoir is empty` if it is.

**A rule limits the release, and not the storage.** A lower withdrawal leaves the water that higher
rules have settled on releasing, but not water that they only held back. Here the top rule and the
withdrawal each guard a storage of 50:

    reservoir { capacity = 100  start_storage = 60  volume_per_flow = 1 }
    rule       reserve priority 1 { at most max(0, storage + inflow - 50) }
    withdrawal city    priority 2 { take 10  above 50 }
    rule       fish    priority 3 { at least 10 }

On a day with no inflow, the city takes 10 and the fish get 10, so the lake ends at 40, and there's no
conflict. The rule can't allow for today's `city`, since that would be a circle, but it can allow for
the 10 that the city asks for.

The losses, in written order, and then the withdrawals, by priority, each get a column in the table, a
column `NAME_volume` in the CSV and a line in the water account. Before the account, a section gives
each withdrawal's volumes asked for and got, and its days short. Volumes may be rounded in the last
places, but the account is exact.

## What's proved

The proofs are about files that are accepted and runs that finish. They begin once the two files have
been parsed, and end before anything is printed.

They take each value as it was worked out. **That a `let`, a condition, a limit, a ramp, a loss, a
`take` or the `prefer` comes to the right value is only tested.** What's proved is what a day does
with those values. Below, a flow is *possible* if it neither overfills the reservoir nor takes more
than the losses and withdrawals have left.

**The water adds up.**
- Each row of inflows has its day, which begins with what the last one left.
- A day ends with exactly that, plus the volume of its inflow, less those of its release, losses and
  withdrawals. So the whole run adds up too.
- The storage stays between 0 and the capacity.
- Each volume is a day of its flow, to within the last decimal place of each. A loss or a withdrawal of
  0 has no volume.

**The rules are obeyed in order of priority.**
- Each day is decided from every limit of every rule whose condition holds, and from no other. They go
  by priority, and then in the order they're written.
- The release is a possible one. No other possible flow serves a limit better without serving a higher
  one worse.
- Of the flows that serve every limit as well, the release is the nearest to the preferred flow, before
  rounding.

**The conflicts and the deciding rule are the right ones.**
- The rules' conflicts are exactly the limits that the release doesn't meet.
- A conflict's cause is the highest limit that keeps the release from coming any nearer. That's the
  reservoir's own, or one that comes before the missed limit.
- The deciding rule has the release, before rounding, as one of its own limits. It's the cause of the
  first conflict, or else it has the highest limit that holds back or just meets the preferred flow.
- A day is `(preferred)` just when the preferred flow is inside every limit, including the reservoir's,
  with room to spare.
- A `(full)` day ends exactly full, and an `(empty)` day ends with nothing, or each would have if a step
  hadn't moved its release. A `(zero)` day has a release of 0 as a flow, though its volume may be a
  trace more.

**The step only rounds.**
- What's rounded is the release that the same limits and preferred flow give with no step.
- It goes to the nearest multiple that's possible and serves every limit just as well, and a tie goes
  up. If there's none, it stays, so a release isn't always a multiple.
- A multiple isn't moved, nothing is moved by a whole step or more, and nothing is moved without a
  `release_step`.

**A spill is a part of a full reservoir's release.**
- Each day's spill is its release, less the one that the same limits and preferred flow would give if
  all the water fitted, both before rounding.
- It's never negative or more than the release, and it's 0 unless `(full)` decided the day.

**Losses and withdrawals take their share and no more.**
- Each loss takes its whole amount, or else all that the earlier ones left of the storage, the inflow
  and the gains.
- Withdrawals are served by priority. Each gets as much as it can of what it asked for, while leaving
  the water below its intake and what higher rules have settled on releasing. What those rules settled
  on is then really released, not counting any spill.
- A withdrawal is marked as short just when it gets less than it asked for, with the first reason that
  fits. No lower one gets water that it could have had, and none is short on a day with a spill.

**Some of what values are made from is proved too.**
- The `inflow`, `storage`, `release`, `spill` and `end_storage` that are kept for rules to look at are
  each day's own. So is the flow that each loss or withdrawal really took.
- A file is never accepted if its values depend on each other in a circle on the same day. That covers
  a circle through a `let`, the `prefer`, a loss, a withdrawal, or any condition or limit of any rule.
- A table gives each point's own value. Between points it gives the step's value, or the nearest number
  to the straight line. A step table's last value holds from there up, and any other key outside a
  table has no value.
- A curve has some value for each of the 365 days.
- The count, total, least and most of any run of recorded days are right.

## What's only tested

**Reading and refusing files is only tested.** The tests check that:
- The two files and their dates are read rightly.
- The losses and withdrawals that are run are just those in the file. The losses keep its order, and
  each withdrawal has its own priority and `above`.
- A file with no circle is accepted, and a refusal names a real circle.
- A function of one number, an impossible `before`, a ramp below the step, a mark for a missing reading
  and a repeated column in the CSV are each refused.

**Working out values is only tested.** The tests check that:
- Each name gives the right value, and a valid run does finish.
- Arithmetic is exact, and a product's order doesn't matter.
- The ramps leave out a spill and its rounding.
- A curve has the right value on each day.
- A span covers the right days, including any before the first, and its `min`, `max`, `sum` or `mean`
  is right.

**Printing is only tested.** That includes the report's totals, the withdrawals' totals, the ranges in
`explain`, and the order of a day's conflicts when withdrawals are among them.

**Some mistakes are caught as it runs.** Those are a number that's too large, a division by zero, a
negative ramp or `take`, a ramp below the step, and a key outside its table. It also checks that no
value is used before it has been worked out.

### How it's tested

`stet prove --thorough` checks the proofs, and `stet test --thorough --scripts` runs all of the tests.

Slow, plain models are compared with the program on generated input. src/model.tests has one for all
that `run`, `run --csv` and `explain` print, and two for circles. src/formula.tests has one for
expressions, src/season.tests for tables, curves and seasons, and src/history.tests for inputs, earlier
days and `--show`.

test/large.py runs the built program on large inputs:
- It checks each day of a century of losses and withdrawals, and of one with a step, in three sets of
  units. A century takes about a tenth of a second.
- It compares 400 years of dates with Python's, and a sum and a product of 10,000 numbers with Python's
  exact fractions.
- It runs very large rules files, and checks that long spans don't slow a run much.
- It runs every day from the year 1 to 9999, which takes about 7 seconds and 2.7 GB.
