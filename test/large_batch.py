#!/usr/bin/env python3
"""Audits a million rolls of 10,000 dice with $PROGRAM, and checks each die by plain arithmetic."""
import math
import os
import random
import subprocess
from fractions import Fraction

ROLLS = 1_000_000
DICE = 10_000
ALPHA = 0.05
POSES = ["0 0 0", "0 -90 0", "0 0 90", "0 0 -90", "0 90 0", "0 0 180"]
rng = random.Random(1)

with open("die", "w") as die:
    print("read up", file=die)
    for number, direction in enumerate(["0 0 1", "1 0 0", "0 1 0", "0 -1 0", "-1 0 0", "0 0 -1"]):
        print("face", number + 1, direction, file=die)

# Some dice are rolled too seldom to test. Half are loaded, so that many are near their bounds.
rolled = rng.choices(range(DICE), [1 if die % 10 == 0 else 4 for die in range(DICE)], k=ROLLS)
loads = [rng.choice([0, rng.uniform(0, 0.5)]) for _ in range(DICE)]
rolls, counts, tilted = {}, {}, []
with open("log", "w") as log:
    for line_number, die in enumerate(rolled, 1):
        name = f"M{die}"
        rolls[name] = rolls.get(name, 0) + 1
        tally = counts.setdefault(name, [0] * 6)
        if rng.random() < 0.01:
            log.write(f"{name} 0 0 20\n")
            tilted.append(f"  line {line_number}: 20 degrees from face 1 of die {name}")
            continue
        face = die % 6 if rng.random() < loads[die] else rng.randrange(6)
        log.write(f"{name} {POSES[face]}\n")
        tally[face] += 1


def pearson(tally):
    """Returns the statistic, and its p-value by the closed form for five degrees of freedom."""
    x = 6 * sum(count * count for count in tally) / sum(tally) - sum(tally)
    series = math.sqrt(2 * x / math.pi) * math.exp(-x / 2) * (1 + x / 3)
    return x, math.erfc(math.sqrt(x / 2)) + series


tests = {name: pearson(tally) for name, tally in counts.items() if sum(tally) >= 30}
failed = set()
for name in sorted(tests, key=lambda name: tests[name][1]):
    if tests[name][1] > ALPHA / (len(tests) - len(failed)):
        break
    failed.add(name)

# The batch has every verdict, and dice that only fail because the bounds widen.
assert 0 < len(failed) < len(tests) < len(counts) == DICE
assert any(tests[name][1] > ALPHA / len(tests) for name in failed)

arguments = ["die", "log", "--tilt-limit", "5", "--euler", "zyx", "--by-die"]
run = subprocess.run([os.environ["PROGRAM"], *arguments], capture_output=True, text=True, timeout=60)
assert run.returncode == 0, run.stderr
totals, pooled, _, table, lists = (part.splitlines() for part in run.stdout.split("\n\n"))

assert totals == [f"Rolls: {ROLLS}", f"Called: {ROLLS - len(tilted)}"]
assert [int(row.split()[1]) for row in pooled[1:]] == [sum(face) for face in zip(*counts.values())]

assert len(table) == 1 + DICE and len({len(row) for row in table}) == 1
failed_rows = []
for row, (name, tally) in zip(table[1:], counts.items()):
    *cells, statistic, p_value, verdict = row.split()
    assert cells == [str(cell) for cell in (name, rolls[name], sum(tally), *tally)], row
    if name not in tests:
        assert (statistic, p_value, verdict) == ("-", "-", "untested"), row
        continue
    assert abs(float(statistic) - tests[name][0]) < 0.000501, row
    assert math.isclose(float(p_value), tests[name][1], rel_tol=0.000501), row
    assert verdict == ("fail" if name in failed else "pass"), row
    if name in failed:
        called = sum(tally)
        face = max(range(6), key=lambda face: abs(tally[face] - Fraction(called, 6)))
        failed_rows.append(f"  {name}: face {face + 1} has {tally[face]} of {called} called rolls")

assert lists == [
    f"Failed dice (alpha {ALPHA}): {len(failed)} of {len(tests)} tested, {DICE - len(tests)} untested",
    *failed_rows,
    f"Too tilted to call (above 5 degrees): {len(tilted)}",
    *tilted,
    "Malformed lines: 0",
]
