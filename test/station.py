#!/usr/bin/env python3
"""Builds the C that $PROGRAM prints, and compares its verdicts with the proved monitor's."""
import datetime
import os
import random
import shutil
import subprocess
from pathlib import Path

DRIVER = r"""
#include <stdio.h>
#include "monitor.c"

int main(void) {
  static const char *words[] = {"false", "unknown", "true"};
  struct tremor_monitor monitor;
  double x, y;
  uint8_t out[RULES];
  tremor_start(&monitor);
  while (scanf("%lf %lf", &x, &y) == 2) {
    // The two sensors use the two ways to say that a reading is missing.
    struct tremor_reading in[] = {{x == x, x == x ? x : 0}, {true, y}};
    tremor_tick(&monitor, in, out);
    for (int rule = 0; rule < RULES; rule++) printf("%s%s", rule ? "," : "", words[out[rule]]);
    puts("");
  }
}
"""


def output_of(*command, stdin=None):
    return subprocess.run(command, input=stdin, stdout=subprocess.PIPE, text=True, check=True).stdout


def random_condition(rng, depth):
    if depth == 0:
        relation = rng.choice(["<", "<=", ">", ">="])
        return f"{rng.choice('xy')} {relation} {rng.choice([0, 0.5, 1, 2])}"
    p, q = (f"({random_condition(rng, d)})" for d in (depth - 1, rng.randrange(depth)))
    span = rng.randint(1, 9)
    return rng.choice([
        f"not {p}", f"{p} and {q}", f"{p} or {q}", f"{p} ever since {q}", f"{p} once since {q}",
        f"{p} for {span}s", f"{p} within {span}s", f"{p} {span}s ago",
        f"{p} for {rng.randint(1, span)}s of {span}s",
    ])


def random_levels(rng, count):
    levels = []
    while len(levels) < count:
        levels += [rng.choice(["0", "1", "2", "nan"])] * rng.choice([1, 1, 2, 5, 12])
    return levels[:count]


def compare(conditions, xs, ys):
    rules = "".join(f"rule r{at} = {condition}\n" for at, condition in enumerate(conditions))
    Path("rules").write_text("tick 1s\nsensor x, y\n" + rules)
    start = datetime.datetime(2027, 1, 7)
    Path("series").write_text("time,x,y\n" + "".join(
        f"{(start + datetime.timedelta(seconds=tick)).isoformat()}Z,{x},{y}\n"
        for tick, (x, y) in enumerate(zip(xs, ys))))

    program = os.environ["PROGRAM"]
    Path("monitor.c").write_text(output_of(program, "compile", "--c", "rules"))
    Path("driver.c").write_text(DRIVER)
    output_of("cc", "-std=c11", "-Wall", "-Wextra", "-pedantic", "-Werror",
              f"-DRULES={len(conditions)}", "driver.c", "-o", "station")

    actual = output_of("./station", stdin="".join(f"{x} {y}\n" for x, y in zip(xs, ys))).splitlines()
    expected = output_of(program, "run", "rules", "series").splitlines()[1:]
    assert len(actual) == len(expected) == len(xs)
    for row, verdicts in zip(expected, actual):
        assert row.split(",", 1)[1] == verdicts, f"{rules}monitor: {row}\nC: {verdicts}"


if not shutil.which("cc"):
    Path(os.environ["SKIP_FILE"]).write_text("there's no C compiler")
    raise SystemExit

for seed in range(4):
    rng = random.Random(seed)
    conditions = [random_condition(rng, 1 + at % 4) for at in range(80)]
    compare(conditions, random_levels(rng, 2000), random_levels(rng, 2000))

# Fill and empty the windows on both sides of each change in a counter's width.
conditions = ["x > 1 within 4294967295s", "x < 1e20", "x > -2.5e-7"]
for span in (255, 256, 65535, 65536):
    conditions += [f"x > 0.{span} for {span}s", f"x > 0.{span} {span}s ago",
                   f"x > 0.{span} for {span}s of {span}s", f"x > 0.{span} for 1s of {span}s"]
levels = ["2"] * 65540 + ["nan"] + ["0"] * 65540
compare(conditions, levels, levels)
