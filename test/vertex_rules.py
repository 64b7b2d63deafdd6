"""Checks what --vertices adds to find's output, for any file of hits, and prints the rest of it.

It works in floating point from NOTES.md's words, and shares nothing with the program.

usage: python3 vertex_rules.py HITS OUTPUT
"""
import bisect
import collections
import math
import re
import sys

VERTEX = re.compile(r"vertex (\d+) z (-?\d+) tracks (\d+)\n")
TRACK = re.compile(
    r"(track curvature (\S+) roughness \d+)"
    r" direction (\d+) slope (-?\d+\.\d{4}) start (-?\d+) vertex (\d+|none)( hits (.*)\n)"
)

hits = {}
for line in open(sys.argv[1]):
    if fields := line.partition("#")[0].split():
        number, layer, angle, z = map(int, fields)
        hits[number] = (0.1 + 0.05 * layer, angle, z / 1e6)


def short_way(turn):
    return (turn + 180000) % 360000 - 180000


def check_fit(k, own, direction, slope, start):
    """Each value has to be the nearest, unless it's within a tenth of its last digit of halfway."""
    bearings = [(r * r, angle - 1000 * math.degrees(math.asin(k * r / 2))) for r, angle, _ in own]
    miss = sum(weight * short_way(bearing - direction) for weight, bearing in bearings)
    miss /= sum(weight for weight, _ in bearings)
    assert 0 <= direction < 360000 and abs(miss) <= 0.6, f"the direction of {own} is wrong"

    points = [(2 * math.asin(k * r / 2) / k if k else r, z) for r, _, z in own]
    mean_path, mean_z = (sum(values) / len(own) for values in zip(*points))
    spread = sum((path - mean_path) ** 2 for path, _ in points)
    rise = sum((path - mean_path) * (z - mean_z) for path, z in points) / spread
    assert slope != "-0.0000" and abs(float(slope) - rise) <= 0.6e-4, f"the slope of {own} is wrong"
    assert abs(start - 1e6 * (mean_z - rise * mean_path)) <= 0.6, f"the start of {own} is wrong"


vertices, tracks = [], []
for index, line in enumerate(open(sys.argv[2])):
    if match := VERTEX.fullmatch(line):
        assert index == len(vertices), "the vertices come first"
        vertices.append(tuple(map(int, match.groups())))
    elif match := TRACK.fullmatch(line):
        head, k, direction, slope, start, vertex, tail, numbers = match.groups()
        own = [hits[int(number)] for number in numbers.split()]
        check_fit(float(k), own, int(direction), slope, int(start))
        tracks.append((int(start), vertex))
        sys.stdout.write(head + tail)
    else:
        assert line.startswith("unused ")
        sys.stdout.write(line)

counts = collections.Counter(start for start, _ in tracks)
starts = sorted(counts)


def near(start, reach):
    first = bisect.bisect_left(starts, start - reach)
    return starts[first : bisect.bisect_right(starts, start + reach)]


support = {start: sum(counts[other] for other in near(start, 100)) for start in counts}
zs = []
for start in counts:
    best = min(near(start, 200), key=lambda other: (-support[other], other))
    if support[start] >= 5 and best == start:
        total = sum(other * counts[other] for other in near(start, 100))
        whole, rest = divmod(total, support[start])
        zs.append(whole + (2 * rest >= support[start]))

named = collections.Counter(vertex for _, vertex in tracks)
expected = [(number, z, named[str(number)]) for number, z in enumerate(sorted(zs), 1)]
assert vertices == expected, "the vertices are wrong"
for start, vertex in tracks:
    choices = [(abs(z - start), z, number) for number, z, _ in vertices if abs(z - start) <= 300]
    assert vertex == (str(min(choices)[2]) if choices else "none"), f"{start} has the wrong vertex"
