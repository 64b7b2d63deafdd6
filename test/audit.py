"""Checks find's output against a collision that was simulated with --truth.

usage: python3 audit.py HITS TRACKS
"""
import collections
import math
import sys

layers, sources, curvatures = {}, {}, {}
for line in open(sys.argv[1]):
    if line.startswith("#"):
        continue
    number, layer, _, _, _, *truth = line.split()
    layers[number] = int(layer)
    if truth != ["noise"]:
        sources[number] = truth[1]
        curvatures[truth[1]] = float(truth[3])

tracks, unused = [], []
for kind, *words in map(str.split, open(sys.argv[2])):
    if kind == "track":
        tracks.append((float(words[1]), words[5:]))
    else:
        unused += words

listed = [hit for _, hits in tracks for hit in hits] + unused
assert sorted(listed) == sorted(layers), "a hit is shared, lost or invented"
for _, hits in tracks:
    assert all(layers[a] < layers[b] for a, b in zip(hits, hits[1:])), f"{hits} isn't outward"

# A track has found a particle if at least three quarters of its hits are that particle's.
found, errors, right_hits = collections.Counter(), [], 0
for curvature, hits in tracks:
    particle, count = collections.Counter(map(sources.get, hits)).most_common(1)[0]
    if particle is not None and 4 * count >= 3 * len(hits):
        found[particle] += 1
        errors.append(curvature - curvatures[particle])
        right_hits += count

efficiency = len(found) / len(curvatures)
fake_rate = 1 - len(errors) / len(tracks)
hit_rate = right_hits / len(sources)
curvature_error = math.sqrt(sum(error * error for error in errors) / len(errors))
print(
    f"found {efficiency:.2%} of {len(curvatures)} particles and {hit_rate:.2%} of their hits,",
    f"{fake_rate:.2%} of tracks are fake, curvature error {curvature_error:.4f} / m",
)
assert max(found.values()) == 1, "a particle was found twice"
assert efficiency >= 0.995 and hit_rate >= 0.99 and fake_rate <= 0.002 and curvature_error <= 0.002
