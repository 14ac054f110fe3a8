#!/usr/bin/env python3
"""Builds the C that $PROGRAM prints, and compares its verdicts with the proved monitor's.

Each run tries some new seeds. To repeat one, set SEED.
"""
import datetime
import functools
import math
import os
import random
import re
import shutil
import subprocess
from decimal import Decimal
from pathlib import Path

FIRST_NEW_SEED = int(os.environ.get("SEED", random.getrandbits(32)))

DRIVER = r"""
#define _DEFAULT_SOURCE
#include <stdio.h>
#include <stdlib.h>
#include <string.h>
#include <sys/mman.h>
#include <unistd.h>
#include "monitor.c"

// Returns memory that's followed by an unusable range, as far as any 32-bit slot could reach.
void *fenced(size_t bytes) {
  size_t page = sysconf(_SC_PAGESIZE), usable = (bytes + page - 1) / page * page;
  uint8_t *start = mmap(NULL, usable + (1u << 30), PROT_NONE, MAP_PRIVATE | MAP_ANONYMOUS, -1, 0);
  if (start == MAP_FAILED || mprotect(start, usable, PROT_READ | PROT_WRITE)) exit(3);
  return start + usable - bytes;
}

int main(void) {
  static const char *words[] = {"false", "unknown", "true"};
  struct tremor_monitor monitor;
  double x, y;
  uint8_t *out = fenced(RULES);
  memset(&monitor, 0xff, sizeof monitor);
  PLACE_QUEUES
  tremor_start(&monitor);
  MOVE_CURSORS
  while (scanf("%lf %lf", &x, &y) == 2) {
    // The two sensors use the two ways to say that a reading is missing.
    struct tremor_reading in[] = {{x == x, x == x ? x : 0}, {true, y}};
    tremor_tick(&monitor, in, out);
    for (int rule = 0; rule < RULES; rule++) printf("%s%s", rule ? "," : "", words[out[rule]]);
    puts("");
  }
}
"""


def output_of(*command, stdin=None):
    return subprocess.run(command, input=stdin, stdout=subprocess.PIPE, text=True, check=True).stdout


def random_condition(rng, depth):
    if depth == 0:
        relation = rng.choice(["<", "<=", ">", ">="])
        return f"{rng.choice('xy')} {relation} {rng.choice([0, 0.5, 1, 2])}"
    p, q = (f"({random_condition(rng, d)})" for d in (depth - 1, rng.randrange(depth)))
    span = rng.randint(1, 9)
    return rng.choice([
        f"not {p}", f"{p} and {q}", f"{p} or {q}", f"{p} ever since {q}", f"{p} once since {q}",
        f"{p} for {span}s", f"{p} within {span}s", f"{p} {span}s ago",
        f"{p} for {rng.randint(1, span)}s of {span}s",
    ])


def random_levels(rng, count):
    levels = []
    while len(levels) < count:
        levels += [rng.choice(["0", "1", "2", "nan"])] * rng.choice([1, 1, 2, 5, 12])
    return levels[:count]


def random_inequality(rng):
    left, right = (f"{rng.choice(['mean', 'change'])}({rng.choice('xy')}, {rng.randint(1, 9)}s)"
                   for _ in range(2))
    right = rng.choice([rng.randint(-4, 8) / 4, right, f"{rng.randint(1, 30) / 10} * {right}"])
    return f"{left} {rng.choice(['<', '<=', '>', '>='])} {right}"


def levels_around_ties(step, multiples):
    ties = [float(multiple - step / 2) for multiple in multiples]
    return [level for tie in ties
            for level in (math.nextafter(tie, -math.inf), tie, math.nextafter(tie, math.inf))]


def build(source, rule_count, flags, place_queues="", move_cursors=""):
    Path("monitor.c").write_text(source)
    Path("driver.c").write_text(DRIVER)
    output_of("cc", "-std=c11", "-Wall", "-Wextra", "-pedantic", "-Werror", *flags,
              f"-DRULES={rule_count}", f"-DPLACE_QUEUES={place_queues}",
              f"-DMOVE_CURSORS={move_cursors}", "driver.c", "-o", "station")


def build_as_printed(source, rule_count):
    build(source, rule_count, ["-O2"])


def builds_with_other_precisions():
    """Builds that keep floating constants wider or narrower than a double, where cc can."""
    for flag in ["-mfpmath=387", "-fsingle-precision-constant"]:
        probe = ["cc", "-Werror", flag, "-fsyntax-only", "-x", "c", "-"]
        if subprocess.run(probe, input=b"int x;", capture_output=True).returncode == 0:
            yield functools.partial(build, flags=["-O2", flag])


def build_fenced(source, rule_count):
    """Builds it to crash at undefined behavior, or at an access past the end of a queue.

    Even a sanitizer would miss an overrun into the struct's next field, so each queue moves out.
    """
    ring = r"uint(\d+)_t (\w+)\[(\d+)\];"
    places = "".join(f"monitor.{name} = fenced({int(bits) // 8 * int(size)});"
                     for bits, name, size in re.findall(ring, source))

    # A new queue is the same wherever its cursor is. These start near the end, so that all wrap.
    pushes = re.findall(r"push\(m->(queue\d+), (\d+),", source)
    pushes += re.findall(r"(readings\d+)_newest = next_slot\((\d+),", source)
    moves = "".join(f"monitor.{name}_newest = {max(int(last) - 3, 0)};" for name, last in pushes)

    source, moved = re.subn(ring, r"uint\1_t *\2;", source)
    assert moved == len(pushes) > 0
    source = re.sub(r"_Static_assert\(sizeof\(struct tremor_monitor.*", "", source)
    build(source, rule_count, ["-fsanitize=undefined", "-fsanitize-undefined-trap-on-error"],
          places, moves)


def compare(conditions, xs, ys, builds=(build_as_printed, build_fenced), sensors="x, y"):
    rules = "".join(f"rule r{at} = {condition}\n" for at, condition in enumerate(conditions))
    Path("rules").write_text(f"tick 1s\nsensor {sensors}\n" + rules)
    start = datetime.datetime(2027, 1, 7)
    Path("series").write_text("time,x,y\n" + "".join(
        f"{(start + datetime.timedelta(seconds=tick)).isoformat()}Z,{x},{y}\n"
        for tick, (x, y) in enumerate(zip(xs, ys))))

    program = os.environ["PROGRAM"]
    source = output_of(program, "compile", "--c", "rules")
    expected = output_of(program, "run", "rules", "series").splitlines()[1:]
    readings = "".join(f"{x} {y}\n" for x, y in zip(xs, ys))
    for build_station in builds:
        build_station(source, len(conditions))
        actual = output_of("./station", stdin=readings).splitlines()
        assert len(actual) == len(expected) == len(xs)
        for row, verdicts in zip(expected, actual):
            assert row.split(",", 1)[1] == verdicts, f"{rules}monitor: {row}\nC: {verdicts}"


def c_with_one_queue():
    Path("rules").write_text("tick 1s sensor x, y rule r = x < 1 4s ago")
    return output_of(os.environ["PROGRAM"], "compile", "--c", "rules")


def test_random_conditions_and_measures():
    for seed in [*range(4), *range(FIRST_NEW_SEED, FIRST_NEW_SEED + 4)]:
        print("seed", seed, flush=True)
        rng = random.Random(seed)
        conditions = [random_condition(rng, 1 + at % 4) for at in range(80)]
        compare(conditions, random_levels(rng, 2000), random_levels(rng, 2000))

        conditions = [random_inequality(rng) for _ in range(30)] + conditions[:4]
        xs, ys = ([float(level) + rng.randint(-4, 4) / 20 for level in random_levels(rng, 2000)]
                  for _ in "xy")
        compare(conditions, xs, ys, sensors="x from -0.25 to 2 step 0.25, y from 0 to 2.1 step 0.1")


def test_windows_fill_and_empty_on_both_sides_of_each_change_in_a_counters_width():
    conditions = ["x > 1 within 4294967295s", "x < 1e20", "x > -2.5e-7"]
    for span in (255, 256, 65535, 65536):
        conditions += [f"x > 0.{span} for {span}s", f"x > 0.{span} {span}s ago",
                       f"x > 0.{span} for {span}s of {span}s", f"x > 0.{span} for 1s of {span}s"]
    levels = ["2"] * 65540 + ["nan"] + ["0"] * 65540
    compare(conditions, levels, levels)


def test_the_longest_queue_wraps_at_the_last_32_bit_number():
    # As printed, it's too large for the stack.
    levels = ["2", "2", "0", "nan", "2", "0", "0", "2", "0"]
    compare(["x > 1 4294967295s ago", "x > 1 2s ago", "x > 1 for 3s of 4294967295s"],
            levels, levels, builds=[build_fenced])


def test_a_reading_that_equals_a_threshold_is_neither_above_nor_below_it():
    levels = ["0.1", "0.3", "-0.3", "0", "5e-324", "2.2250738585072014e-308",
              "1.7976931348623157e308"]
    compare([f"x {relation} {level}" for level in levels for relation in "<>"], levels, levels,
            builds=[build_as_printed, *builds_with_other_precisions()])


def test_levels_at_and_beside_a_tie_round_alike_at_any_precision():
    rng = random.Random(FIRST_NEW_SEED)
    for step, most in [("0.1", 10), ("7e-18", 10**14), ("1e-7", 10**9), ("3", 333_333_333_333_333)]:
        step = Decimal(step)
        multiples = [step * count for count in [0, 1, most, *rng.sample(range(-most, most), 20)]]
        levels = levels_around_ties(step, multiples)
        compare([f"mean(x, 1s) >= {multiple}" for multiple in multiples], levels, levels,
                builds=[build_as_printed, build_fenced, *builds_with_other_precisions()],
                sensors=f"x from {-step * most} to {step * most} step {step}, y")


def test_both_sides_of_a_comparison_come_near_the_64_bit_limits():
    # They come within 3% of 2^63, in each direction.
    end = 10**15 - 1
    levels = [end] * 9001 + ["nan"] + [-end] * 9001 + [end - 1] * 9001
    compare([f"mean(x, 9000s) >= {end}", f"mean(x, 9000s) <= -{end}",
             "mean(x, 1s) > mean(y, 9000s)", "change(x, 9000s) < 2 * mean(y, 9000s)"],
            levels, levels,
            sensors=f"x from -{end} to {end} step 1, y from -{end} to {end} step 1")


def test_the_fence_crashes_a_queue_that_is_one_byte_too_short():
    build_fenced(c_with_one_queue().replace("uint8_t queue1[2];", "uint8_t queue1[1];"), 1)
    assert subprocess.run("./station", input=b"").returncode < 0


def test_fast_math_is_refused_since_it_would_drop_the_test_for_nan():
    Path("monitor.c").write_text(c_with_one_queue())
    command = ["cc", "-ffast-math", "-c", "monitor.c"]
    refused = subprocess.run(command, capture_output=True, text=True)
    assert refused.returncode != 0 and "a NaN would count as a real reading" in refused.stderr


if not shutil.which("cc"):
    Path(os.environ["SKIP_FILE"]).write_text("there's no C compiler")
    raise SystemExit

for name, case in list(globals().items()):
    if name.startswith("test_"):
        print(name, flush=True)
        case()
