#!/usr/bin/env python3
"""Runs $PROGRAM on long recordings, on very many rules and on the longest windows.

Each case writes all the files that it reads.
"""
import datetime
import functools
import os
import subprocess
from pathlib import Path

MINUTES_IN_A_YEAR = 525_600


def tremor(*arguments):
    command = [os.environ["PROGRAM"], *arguments]
    return subprocess.run(command, stdout=subprocess.PIPE, text=True, check=True).stdout


def series_text(minutes, level):
    start = datetime.datetime(2027, 1, 1)
    return "time,x\n" + "".join(
        f"{(start + datetime.timedelta(minutes=minute)).isoformat()}Z,{level(minute)}\n"
        for minute in minutes)


@functools.cache
def year_that_repeats_every_three_minutes():
    return series_text(range(MINUTES_IN_A_YEAR), lambda m: ["0.1", "0.2", "9999.9"][m % 3])


def write_files(rules, series):
    Path("rules").write_text(rules)
    Path("series").write_text(series)


def listing_of(rules):
    Path("rules").write_text(rules)
    return tremor("compile", "rules")


def test_a_year_with_a_weeks_outage_by_ticks_and_by_periods():
    # The last rule's anchor never holds, so its verdict depends on every tick so far, and an
    # evaluator that read them all again each time would take hours.
    rules = """tick 1m sensor x
        rule unrest = x > 4 for 10m once since x < 1 for 1h
        rule restless = (x > 4 for 10d of 30d) 7d ago
        rule calm = x < 100 ever since x > 100
        """
    recorded = [m for m in range(MINUTES_IN_A_YEAR) if not 200_000 <= m < 210_080]
    write_files(rules, series_text(recorded, lambda m: m // 700 % 9))
    report = tremor("check", "rules", "series")
    assert "of 525,600 ticks" in report and report.endswith("Passed.\n"), report
    ticks = tremor("run", "rules", "series").splitlines()
    assert len(ticks) == 1 + MINUTES_IN_A_YEAR

    # The year starts and ends at midnight, so each period's row sums up that many of those rows.
    for minutes in [1, 60, 1440]:
        expected = ticks[:1]
        for first in range(1, len(ticks), minutes):
            times, *columns = zip(*(row.split(",") for row in ticks[first:first + minutes]))
            cells = [max(column, key=["false", "unknown", "true"].index) for column in columns]
            expected.append(",".join([times[0], *cells]))
        assert tremor("run", "--every", f"{minutes}m", "rules", "series").splitlines() == expected


def test_measures_of_half_a_year_are_quick_and_never_drift():
    # Adding up these windows at each tick would take hours. The two means are equal wherever both
    # are known, unless one of them drifts.
    rules = """tick 1m sensor x from 0 to 10000 step 0.001
        rule equal = mean(x, 1h) >= mean(x, 180d) and mean(x, 1h) <= mean(x, 180d)
        rule exact = mean(x, 180d) >= 3333.4 and mean(x, 180d) <= 3333.4
        rule moved = change(x, 180d) > 0 or change(x, 180d) < 0
        """
    write_files(rules, year_that_repeats_every_three_minutes())
    report = tremor("check", "rules", "series")
    assert report.endswith("Passed.\n"), report
    assert "266,401 0 259,199 exact 0 266,400 259,200 moved" in " ".join(report.split()), report
    assert tremor("run", "rules", "series").count(",true,true,false\n") == 266_400


def test_warnings_count_the_two_thirds_of_a_year_that_a_narrow_range_throws_away():
    rules = "tick 1m sensor x from 0.2 to 50 step 0.1 rule high = x > 4.5"
    write_files(rules, year_that_repeats_every_three_minutes())
    bulletin = subprocess.run([os.environ["PROGRAM"], "run", "--every", "1d", "rules", "series"],
                              capture_output=True, text=True, check=True)
    assert bulletin.stderr == """\
tremor: warning: 175,200 readings of x are above its range, first at 2027-01-01T00:02:00Z
tremor: warning: 175,200 readings of x are below its range, first at 2027-01-01T00:00:00Z
""", bulletin.stderr


def test_a_long_chain_of_names_is_shared():
    # Each name is used twice, so written out as a tree this would have 2^50,000 leaves.
    chain = "".join(f"let c{n + 1} = c{n} or c{n} within 3m\n" for n in range(50_000))
    rules = f"tick 1m sensor x let c0 = x > 4\n{chain}rule r = c50000"
    write_files(rules, series_text(range(20), lambda m: m))
    assert tremor("check", "rules", "series").endswith("200,001 of 200,001 declared\nPassed.\n")
    assert "<= 200001," in tremor("compile", "--c", "rules")


def test_the_memory_of_the_longest_delay():
    listing = listing_of("tick 1m sensor x rule r = x > 4 4294967295m ago")
    assert "4,294,967,299 values, which take 1,073,741,832 bytes" in listing


def test_the_memory_of_the_longest_mean():
    listing = listing_of("tick 1m sensor x from 0 to 50 step 1 rule r = mean(x, 4294967295m) > 4")
    assert "4,294,967,300 values, which take 4,294,967,320 bytes" in listing


for name, case in list(globals().items()):
    if name.startswith("test_"):
        print(name, flush=True)
        case()
