"""Checks find's starts and vertices against a collision that was simulated with --truth --vertices.

usage: python3 vertex_audit.py HITS OUTPUT
"""
import collections
import math
import sys

sources = {}
for number, *words in map(str.split, open(sys.argv[1])):
    if "particle" in words:
        sources[number] = (words[5], int(words[9]))

zs, errors = [], []
for kind, *words in map(str.split, open(sys.argv[2])):
    if kind == "vertex":
        zs.append(int(words[2]))
    elif kind == "track":
        # As in audit.py, at least three quarters of a track's hits have to be one particle's.
        hits = words[13:]
        source, count = collections.Counter(map(sources.get, hits)).most_common(1)[0]
        if source is not None and 4 * count >= 3 * len(hits):
            errors.append(int(words[9]) - source[1])

true_zs = {start for _, start in sources.values()}
lone_zs = [z for z in true_zs if sum(abs(other - z) < 500 for other in true_zs) == 1]
worst_miss = max((min(abs(z - true_z) for z in zs) for true_z in lone_zs), default=0)
start_error = math.sqrt(sum(error * error for error in errors) / len(errors))
print(
    f"start error {start_error:.1f} um, found {len(zs)} vertices for {len(true_zs)},",
    f"and the {len(lone_zs)} with no close neighbor are within {worst_miss} um",
)
assert start_error <= 43 and abs(sum(errors) / len(errors)) <= 2 and worst_miss <= 10
assert all(any(abs(z - true_z) <= 100 for true_z in true_zs) for z in zs), "a vertex is invented"
