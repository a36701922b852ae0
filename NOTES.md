# Notes

## Open questions
- **What happens when the reservoir would overflow?** The spec says only that all water is
  accounted for. The overflow is counted in the day's release, above every rule, so a rule that
  caps the release is reported as a conflict. There's no separate spillway.
- **May two rules share a priority?** The spec doesn't say who would win, so it's refused.
- **Is a conflict a failure?** It's reported with its day, and the run still succeeds.

## Rules that must always hold
1. No water appears or vanishes. Each day ends with what it began with, plus the inflow, less the
   release, and the next day begins with just that.
2. The reservoir never holds more than its capacity, and never lets out water that it doesn't have.
3. A rule never gives way to a lower one. A lower rule can only narrow what higher ones allow.
4. A rule that can't be met gets the nearest permitted flow, and I'm told of it. I'm never told of
   a conflict for a rule that was met.
5. The rule that's shown as deciding a day is one whose own limit is that day's release.
6. Values that depend on each other in a circle are refused before the run, unless the circle goes
   through an earlier day.
7. Every number is mine. If one is missing or can't be worked out, the run stops and says where,
   and doesn't guess.
