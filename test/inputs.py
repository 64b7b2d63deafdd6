"""Prints a large file of hits. It's the same on every computer.

usage: python3 inputs.py KIND < SIMULATED_HITS
"""
import sys

state = 1


def below(limit):
    global state
    state = (state * 6364136223846793005 + 1442695040888963407) % 2**64
    return (state >> 20) % limit


def shuffled(hits):
    return sorted(hits, key=lambda _: below(2**40))


def renumbered(hits):
    return [(below(2**40) << 23 | n, *place) for n, *place in shuffled(hits)]


def squeezed(hits):
    """Stacks four quarters of the detector on top of each other, around angle 0."""
    return [(n, layer, (angle % 90000 - 45000) % 360000, z) for n, layer, angle, z in hits]


def stretched(hits):
    """Makes the inner hits' paths so steep that they reach the detector's ends."""
    return [(n, layer, angle, 5 * z) for n, layer, angle, z in hits if abs(5 * z) <= 750000]


def piled(hits):
    """Adds piles around some of the hits, of sizes on both sides of each limit on crowding."""
    more = []
    for size in [20, 40, 60, 64, 70, 130, 1000, 1900, 2040, 2100] * 3:
        _, layer, angle, z = hits[below(len(hits))]
        for _ in range(size):
            place = (layer, (angle + below(40)) % 360000, z + below(300))
            more.append((len(hits) + len(more), *place))
    return hits + more


def doubled(hits):
    """Gives a tenth of the hits a twin, so that hit numbers have to settle ties."""
    return hits + [(len(hits) + n, *place) for n, *place in hits if below(10) == 0]


kinds = [shuffled, renumbered, squeezed, stretched, piled, doubled]
[kind] = [kind for kind in kinds if kind.__name__ == sys.argv[1]]
for hit in kind([tuple(map(int, line.split())) for line in sys.stdin if line[0] != "#"]):
    print(*hit)
