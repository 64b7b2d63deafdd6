"""Checks that find's output keeps the rules, for any file of hits.

It works in floating point from README.md and NOTES.md, and shares nothing with the program.

usage: python3 rules.py HITS TRACKS
"""
import math
import sys

ERROR = 50e-6  # In meters.

hits = {}
for line in open(sys.argv[1]):
    if fields := line.partition("#")[0].split():
        number, layer, angle, z = map(int, fields)
        hits[number] = (layer, 0.1 + 0.05 * layer, math.radians(angle / 1000), z / 1e6)

tracks, unused = [], []
for kind, *words in map(str.split, open(sys.argv[2])):
    if kind == "track":
        assert not unused, "the tracks come first"
        tracks.append((float(words[1]), int(words[3]), [int(word) for word in words[5:]]))
    else:
        assert kind == "unused"
        unused += map(int, words)

listed = [hit for *_, numbers in tracks for hit in numbers] + unused
assert sorted(listed) == sorted(hits), "a hit is shared, lost or invented"
firsts = [numbers[0] for *_, numbers in tracks]
assert firsts == sorted(firsts) and unused == sorted(unused), "the lines are out of order"


def path_to(radius, curvature):
    return 2 * math.asin(curvature * radius / 2) / curvature if curvature else radius


def segment(start, end):
    """Returns the curvature and the slope of the path from the beam line through two hits."""
    (layer, r1, angle, z1), (next_layer, r2, next_angle, z2) = start, end
    assert 1 <= next_layer - layer <= 2, "a track moves outward by one layer or two"
    turn = next_angle - angle
    curvature = 2 * math.sin(turn) / math.sqrt(r1 * r1 + r2 * r2 - 2 * r1 * r2 * math.cos(turn))
    lead_in = path_to(r1, curvature)
    length = path_to(r2, curvature) - lead_in
    assert abs(curvature) < 2.1502, "a segment curves too tightly"

    # The program's rounding can move z by up to 50 um more.
    miss = abs(z2 - z1 - z1 * length / lead_in) - 0.01 * length / lead_in
    assert miss < 550e-6, "a segment doesn't point to the collision"
    return curvature, (z2 - z1) / length


def roughness_limits(radii, bend, kink):
    """Bounds a link's roughness, since the program rounds its changes and its weights."""
    r1, r2, r3 = radii
    a, b = ERROR / (r2 - r1), ERROR / (r3 - r2)
    bend_error = 2 * math.hypot(a / r1, (a + b) / r2, b / r3)
    kink_error = math.hypot(a, a + b, b)

    def roughness(change):
        bend_size, kink_size = abs(bend) + change * 3e-4, abs(kink) + change * 1e-4
        return 100 * ((max(bend_size, 0) / bend_error) ** 2 + (max(kink_size, 0) / kink_error) ** 2)

    return 0.999 * roughness(-1) - 1, 1.04 * roughness(1)


for curvature, roughness, numbers in tracks:
    assert len(numbers) >= 5, f"{numbers} is too short"
    own = [hits[number] for number in numbers]
    shapes = [segment(start, end) for start, end in zip(own, own[1:])]
    least = most = 0
    for i, ((k1, s1), (k2, s2)) in enumerate(zip(shapes, shapes[1:])):
        low, high = roughness_limits([hit[1] for hit in own[i : i + 3]], k2 - k1, s2 - s1)
        assert low <= 2500, f"{numbers} has a link that's too rough"
        least, most = least + low, most + high

    assert least <= roughness <= most, f"the roughness of {numbers} isn't that of its hits"
    assert min(shapes)[0] - 3e-4 <= curvature <= max(shapes)[0] + 3e-4, f"{numbers} is misfitted"
