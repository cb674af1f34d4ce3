#!/usr/bin/env python3
# Packs images that share no code with the program's own simulator, and works out their noise here.
import math
import os
import random
import struct

from program import round_trip, run

random.seed(1)
SIDE = 512


def poisson(mean):
    count, waited = 0, random.expovariate(1)
    while waited < mean:
        count, waited = count + 1, waited + random.expovariate(1)
    return count


def check(name, mean_at, method, most):
    """Packs a 16-bit PGM, whose pixels are 0 where mean_at gives 0."""
    counts, bits = [], 0
    for y in range(SIDE):
        for x in range(SIDE):
            mean = mean_at(x, y)
            count = poisson(mean)
            counts.append(count)
            if mean:
                bits -= (count * math.log(mean) - mean - math.lgamma(count + 1)) / math.log(2)

    original = b"P5\n%d %d\n65535\n" % (SIDE, SIDE) + struct.pack(">%dH" % len(counts), *counts)
    round_trip(original)

    info = run("info", "packed").decode()
    ratio = 8 * os.path.getsize("packed") / bits
    print(f"{name}: {ratio:.4f} of the noise\n{info}")
    assert f"method:  {method}" in info and ratio < most, name
    return info


def powder(x, y):
    """Lorentzian rings, 3% longer at 30 degrees, behind a beam stop on an arm."""
    dx, dy = x - 300.4, y - 190.8
    if math.hypot(dx, dy) < 20 or (dx < 0 and abs(dy - dx / 3) < 5):
        return 0
    cos, sin = math.cos(math.radians(30)), math.sin(math.radians(30))
    radius = math.hypot((dx * cos + dy * sin) / 1.03, dy * cos - dx * sin)
    rings = sum(60 / n / (1 + ((radius - 70 * math.sqrt(n)) / 1.5) ** 2) for n in (3, 4, 8, 11, 12))
    return 1 + 600 / radius + 4 * rings


def small_angle(x, y):
    """No rings, but a steep fall from the center to nearly empty corners."""
    return 0.02 + 300 / (1 + ((x - 250) ** 2 + (y - 262) ** 2) / 400) ** 2


def blotches(x, y):
    return 30 + 25 * math.sin(x / 23 + 2 * math.sin(y / 41)) * math.cos(y / 17)


info = check("powder", powder, "rings", 1.02)
found = {line.split()[0]: line.replace(",", "").replace("%", "").split() for line in info.splitlines()}
assert math.hypot(float(found["center:"][2]) - 300.4, float(found["center:"][4]) - 190.8) < 0.1
assert abs(float(found["stretch:"][1]) - 3) < 0.1 and abs(float(found["stretch:"][4]) - 30) < 1
check("small angle", small_angle, "rings", 1.02)
check("blotches", blotches, "neighbors", 1.06)
