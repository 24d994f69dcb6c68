#!/usr/bin/env python3
"""Audits a large log of random orientations with $PROGRAM, and checks it by plain arithmetic."""
import math
import os
import random
import re
import subprocess

LINES = 200_000
LIMIT = 25
rng = random.Random(1)


def random_unit(dimensions):
    parts = [rng.gauss(0, 1) for _ in range(dimensions)]
    length = math.hypot(*parts)
    return [part / length for part in parts]


def best_face(faces, sign, w, x, y, z):
    """Returns the index and tilt of the best face, by the last row of the rotation matrix."""
    a, b, c = 2 * (x * z - w * y), 2 * (y * z + w * x), 1 - 2 * (x * x + y * y)
    heights = [sign * (a * fx + b * fy + c * fz) for fx, fy, fz in faces]
    height = max(heights)
    return heights.index(height), math.degrees(math.acos(height))


def upper_tail(statistic, freedom):
    """Integrates the chi-square density by the midpoint rule."""
    step = 0.001
    points = (statistic + (i + 0.5) * step for i in range(200_000))
    area = step * sum(t ** (freedom / 2 - 1) * math.exp(-t / 2) for t in points)
    return area / (2 ** (freedom / 2) * math.gamma(freedom / 2))


def check(faces, reading):
    numbers = rng.sample(range(100), len(faces))
    with open("die", "w") as die:
        print("read", reading, file=die)
        for number, direction in zip(numbers, faces):
            print("face", number, *direction, file=die)

    counts, tilted, malformed = [0] * len(faces), [], []
    with open("log", "w") as log:
        for line_number in range(1, LINES + 1):
            quaternion = random_unit(4)
            if rng.random() < 0.01:
                print(*quaternion[:3], file=log)
                malformed.append(line_number)
                continue
            print(*quaternion, file=log)
            index, tilt = best_face(faces, 1 if reading == "up" else -1, *quaternion)
            if tilt > LIMIT:
                tilted.append((line_number, tilt, numbers[index]))
            else:
                counts[index] += 1

    arguments = ["die", "log", "--tilt-limit", str(LIMIT), "--quaternion", "wxyz"]
    run = subprocess.run([os.environ["PROGRAM"], *arguments], capture_output=True, text=True)
    assert run.returncode == 1, run.stderr

    def find(pattern):
        return re.findall(f"^{pattern}$", run.stdout, re.MULTILINE)

    assert find(r"Rolls: (\d+)") == [str(LINES - len(malformed))]
    assert find(r"Called: (\d+)") == [str(sum(counts))]
    assert find(r" +(\d+) +(\d+)") == [(str(n), str(count)) for n, count in zip(numbers, counts)]
    assert find(r"  line (\d+): expected 4 fields, but found 3") == [str(n) for n in malformed]

    listed = find(r"  line (\d+): (\S+) degrees from face (\d+)")
    assert len(listed) == len(tilted) > 0
    for printed, (line_number, tilt, number) in zip(listed, tilted):
        assert (int(printed[0]), int(printed[2])) == (line_number, number), printed
        assert float(printed[1]) > LIMIT and abs(float(printed[1]) - tilt) < 0.000501, printed

    expected = sum(counts) / len(faces)
    statistic = sum((count - expected) ** 2 / expected for count in counts)
    assert abs(float(find(r"Chi-square: (\S+)")[0]) - statistic) < 0.000501
    p_value = upper_tail(statistic, len(faces) - 1)
    assert math.isclose(float(find(r"p-value: (\S+)")[0]), p_value, rel_tol=0.000501), p_value


# The faces of a d20 point at the corners of a dodecahedron.
phi = (1 + math.sqrt(5)) / 2
corners = [(x, y, z) for x in (1, -1) for y in (1, -1) for z in (1, -1)]
for s in (1 / phi, -1 / phi):
    for t in (phi, -phi):
        corners += [(0, s, t), (s, t, 0), (t, 0, s)]
d20 = [[part / math.sqrt(3) for part in corner] for corner in corners]

check(d20, "up")
check([d20[i] for i in (0, 3, 5, 6)], "down")  # These four are a d4's.
