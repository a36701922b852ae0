#!/usr/bin/env python3
"""Runs the built program, $PROGRAM, on what's too large for the other tests.

It checks each day of a century, with plain rules, with losses and withdrawals, and with a step. It
compares 400 years of dates, and very long sums and products, with Python's. It also runs the whole
calendar and very large rules files, and checks that long spans don't slow a run much.
"""
import csv
import datetime
import os
import pathlib
import random
import resource
import subprocess
from decimal import Decimal
from fractions import Fraction

EXAMPLE = pathlib.Path(__file__).resolve().parent.parent / "example" / "alder.rules"
VOLUME_PER_FLOW = Decimal("0.0864")
LAST_PLACE = Decimal("0.000001")


def sluice(*arguments):
    command = [os.environ["PROGRAM"], *arguments]
    return subprocess.run(command, check=True, stdout=subprocess.PIPE, text=True).stdout


def write_inflows(name, day_count):
    """Writes wet and dry spells, so that the reservoir both fills and drains."""
    draw = random.Random(1)
    with open(name, "w") as file:
        file.write("date,inflow,tributary,farm_order\n")
        for day in range(1, day_count + 1):
            inflow = draw.expovariate(1 / (90 if day % 900 < 200 else 3))
            date = datetime.date.fromordinal(day)
            file.write(f"{date},{inflow:.5f},{draw.randrange(80)},{draw.randrange(50)}\n")


def accounted_century(rules, start, capacity, volume_per_flow, draws=(), shown=(), leeway=None):
    """Runs a century, checks each day's water account, and returns the days with exact numbers.

    A volume may be off from a day of its flow by `leeway`, or else by the last place of each.
    """
    write_inflows("century.csv", 36_525)
    options = [f"--show={name}" for name in [*draws, *shown]]
    sheet = sluice("run", rules, "century.csv", "--csv", *options)
    words = ["date", "decided_by", "conflicts"]
    days = [
        {name: cell if name in words else Decimal(cell) for name, cell in row.items()}
        for row in csv.DictReader(sheet.splitlines())
    ]
    assert len(days) == 36_525

    if leeway is None:
        leeway = LAST_PLACE * (1 + volume_per_flow)
    storage = start
    for day in days:
        assert day["start_storage"] == storage, day
        storage += day["inflow_volume"] - sum(day[n + "_volume"] for n in ["release", *draws])
        assert day["end_storage"] == storage and 0 <= storage <= capacity, day
        for flow in ["inflow", "release", *draws]:
            assert abs(day[flow] * volume_per_flow - day[flow + "_volume"]) <= leeway, day

    return days


def check_each_day_of_a_century(rules, expected_deciders):
    days = accounted_century(rules, 84, 120, VOLUME_PER_FLOW, leeway=LAST_PLACE)
    for day in days:
        if day["decided_by"] == "(full)":
            assert day["end_storage"] == 120, day
        if day["decided_by"] == "(empty)":
            assert day["end_storage"] == 0, day

    assert expected_deciders <= {day["decided_by"] for day in days}


def check_a_century_of_draws(volume_per_flow):
    """None of these flows has an exact volume, and the lake both spills and dries up."""
    capacity = 1400 * volume_per_flow + LAST_PLACE
    pathlib.Path("draws.rules").write_text(f"""
        reservoir {{ capacity = {capacity}  start_storage = 0  volume_per_flow = {volume_per_flow} }}
        input tributary  input farm_order
        loss evaporation = 1 / 3 + storage / capacity
        loss rain = -tributary / 70
        rule fish priority 2 {{ at least 10 / 7 }}
        let city_order = 50 / 9
        withdrawal city priority 1 {{ take city_order }}
        withdrawal farm priority 3 {{ take farm_order  above {capacity / 3:.6f} }}
        let pond_order = 20 / 3
        withdrawal pond priority 4 {{ take pond_order  above {capacity} }}
    """)
    withdrawals = ["city", "farm", "pond"]
    draws = ["evaporation", "rain", *withdrawals]
    shown = ["spill", *(name + "_order" for name in withdrawals)]
    spill_days, empty_days = 0, 0
    for day in accounted_century("draws.rules", 0, capacity, volume_per_flow, draws, shown):
        for name in withdrawals:
            is_short = day[name] < day[name + "_order"]
            assert 0 <= day[name] <= day[name + "_order"], day
            assert is_short == (f"{name} asked" in day["conflicts"]), day
            assert not (is_short and day["spill"] > 0), day
        if day["spill"] > 0:
            assert day["end_storage"] == capacity, day
            spill_days += 1
        if day["decided_by"] == "(empty)":
            assert day["end_storage"] == 0, day
            empty_days += 1

    assert spill_days > 1000 and empty_days > 1000, (spill_days, empty_days)


def check_a_century_in_steps(volume_per_flow):
    """No limit is a multiple of the step, and the lake both spills and dries up."""
    step, least, most = Decimal("0.7"), Decimal(10), Decimal("60.1")
    capacity = 1400 * volume_per_flow + LAST_PLACE
    pathlib.Path("steps.rules").write_text(f"""
        reservoir {{
          capacity = {capacity}  start_storage = 0
          volume_per_flow = {volume_per_flow}  release_step = {step}
        }}
        loss seepage = 1 / 3
        rule river priority 1 {{ at least {least}  at most {most} }}
        prefer inflow / 2
    """)
    deciders_in_steps = set()
    for day in accounted_century("steps.rules", 0, capacity, volume_per_flow, ["seepage"]):
        release, storage = day["release"], day["end_storage"]
        assert (least <= release <= most) == (day["conflicts"] == ""), day
        if day["decided_by"] == "(preferred)":
            assert abs(release - day["inflow"] / 2) < step, day
        if release % step == 0:
            deciders_in_steps.add(day["decided_by"])
        elif release > most - most % step:
            # The multiple above is past the limit, so the one below has to overfill the lake.
            assert storage + release % step * volume_per_flow > capacity, day
        else:
            assert storage < step * volume_per_flow and release < least - least % step + step, day

    assert deciders_in_steps == {"(full)", "(empty)", "(preferred)", "river"}, deciders_in_steps


def check_the_dates_of_four_centuries():
    """The calendar repeats every 400 years, and Python's is the reference."""
    write_inflows("cycle.csv", 146_097)
    names = ["year", "month", "day", "weekday", "season_day"]
    options = [f"--show={name}" for name in names]
    lines = sluice("run", "drain.rules", "cycle.csv", "--csv", *options).splitlines()
    assert len(lines) == 1 + 146_097

    for ordinal, row in enumerate(csv.DictReader(lines), start=1):
        date = datetime.date.fromordinal(ordinal)
        day = 28 if (date.month, date.day) == (2, 29) else date.day
        season_day = datetime.date(1, date.month, day).toordinal()
        expected = [date.year, date.month, date.day, date.isoweekday(), season_day]
        assert row["date"] == str(date) and [int(row[name]) for name in names] == expected, row


def check_the_whole_calendar():
    write_inflows("all.csv", datetime.date.max.toordinal())
    account = sluice("run", EXAMPLE, "all.csv")[-500:].splitlines()[-4:]
    start, inflow, release, end = (Decimal(line.split()[-1]) for line in account)
    assert start == 84 and inflow > 0 and start + inflow - release == end, account


def seconds_to_run(flow):
    """Counts processor time, which a busy machine doesn't change much."""
    pathlib.Path("span.rules").write_text(
        "reservoir { capacity = 120  start_storage = 84  volume_per_flow = 0.0864 }"
        f"before inflow = 18  prefer {flow}"
    )
    start = resource.getrusage(resource.RUSAGE_CHILDREN).ru_utime
    sluice("run", "span.rules", "millennium.csv", "--csv")
    return resource.getrusage(resource.RUSAGE_CHILDREN).ru_utime - start


def check_that_long_spans_are_quick():
    write_inflows("millennium.csv", 365_242)
    usual = seconds_to_run("inflow[-1]")
    for function in ["min", "max", "sum", "mean"]:
        for days in ["-1e6..0", "-1e6..-1000", "-100_000..-1"]:
            flow = f"{function}(inflow[{days}])"
            seconds = seconds_to_run(flow)
            assert seconds < 5 * usual, f"{flow} took {seconds:.1f} s, against {usual:.1f} s"


def check_a_large_rules_file():
    lines = ["reservoir { capacity = 1e9  start_storage = 1e8  volume_per_flow = 1 }"]
    lines += [f"let v{n} = v{n + 1} + 1" for n in range(100_000)] + ["let v100000 = 0"]
    lines += [f"rule r{n} priority {n} {{ at least v0 + {n} }}" for n in range(1, 10_001)]
    pathlib.Path("large.rules").write_text("\n".join(lines))
    write_inflows("week.csv", 7)
    first_line = sluice("explain", "large.rules", "week.csv", "0001-01-07").splitlines()[0]
    assert first_line == "On 0001-01-07 the release is 110000, decided by r10000.", first_line


def check_many_losses_and_withdrawals():
    """After the losses, there's just enough for the release and all but the lowest withdrawal."""
    lines = ["reservoir { capacity = 1e9  start_storage = 29_999  volume_per_flow = 1 }"]
    for n in range(1, 10_001):
        lines.append(f"loss e{n} = 1  rule r{n} priority {2 * n} {{ at least {n} * e{n} }}")
        lines.append(f"withdrawal w{n} priority {2 * n + 1} {{ take e{n} }}")
    pathlib.Path("many.rules").write_text("\n".join(lines))
    pathlib.Path("dry.csv").write_text("date,inflow\n2027-08-01,0\n")
    (row,) = csv.DictReader(sluice("run", "many.rules", "dry.csv", "--csv").splitlines())
    assert (row["release"], row["end_storage"]) == ("10000", "0")
    assert row["conflicts"] == "w10000 asked for 1 but got 0 because of r10000", row["conflicts"]


def check_a_rule_with_many_limits():
    """Each limit is tighter than the one before, so `explain` shows if any is dropped or moved."""
    limits = [f"at least {n}" for n in range(1, 10_001)]
    pathlib.Path("long.rules").write_text(
        "reservoir { capacity = 1e9  start_storage = 1e8  volume_per_flow = 1 }"
        f"rule long priority 1 {{ {' '.join(limits)} }}"
    )
    write_inflows("day.csv", 1)
    lines = sluice("explain", "long.rules", "day.csv", "0001-01-01").splitlines()
    assert lines[0] == "On 0001-01-01 the release is 10000, decided by long.", lines[0]
    assert [" ".join(line.split()[2:5]) for line in lines if " long " in line] == limits


def check_long_arithmetic():
    """No two terms share a divisor, and the product has 60,000 places. Python's are the reference."""
    count = 10_000
    pathlib.Path("exact.rules").write_text(f"""
        reservoir {{ capacity = 1e9  start_storage = 1e8  volume_per_flow = 1 }}
        let total = {" + ".join(f"inflow / {n}" for n in range(1, count + 1))}
        let product = inflow {"* 1.000123 " * count}
    """)
    write_inflows("week.csv", 7)
    sheet = sluice("run", "exact.rules", "week.csv", "--csv", "--show=total", "--show=product")
    rows = list(csv.DictReader(sheet.splitlines()))
    assert len(rows) == 7

    factors = {
        "total": sum(Fraction(1, n) for n in range(1, count + 1)),
        "product": Fraction("1.000123") ** count,
    }
    for row in rows:
        for name, factor in factors.items():
            error = Fraction(row[name]) - Fraction(row["inflow"]) * factor
            assert abs(error) <= Fraction(LAST_PLACE) / 2, (name, row)


# The example's outlets close as the level falls, so it takes other rules to empty the reservoir.
pathlib.Path("drain.rules").write_text("""
    reservoir { capacity = 120  start_storage = 84  volume_per_flow = 0.0864 }
    rule mill priority 1 { at least 100 / 3 }
""")
check_each_day_of_a_century("drain.rules", {"(full)", "(empty)", "mill"})
check_each_day_of_a_century(EXAMPLE, {"(full)", "fish", "town"})
for volume in ["0.0864", "1.983471", "86400"]:
    check_a_century_of_draws(Decimal(volume))
    check_a_century_in_steps(Decimal(volume))
check_the_dates_of_four_centuries()
check_the_whole_calendar()
check_that_long_spans_are_quick()
check_a_large_rules_file()
check_many_losses_and_withdrawals()
check_a_rule_with_many_limits()
check_long_arithmetic()
