"""Prints a large file of hits. It's the same on every computer.

usage: python3 inputs.py KIND < SIMULATED_HITS
"""
import math
import sys

state = 1


def below(limit):
    global state
    state = (state * 6364136223846793005 + 1442695040888963407) % 2**64
    return (state >> 20) % limit


def shuffled(hits):
    return sorted(hits, key=lambda _: below(2**40))


def renumbered(hits):
    return [(below(2**40) << 23 | n, *place) for n, *place in shuffled(hits)]


def squeezed(hits):
    """Stacks four quarters of the detector on top of each other, around angle 0."""
    return [(n, layer, (angle % 90000 - 45000) % 360000, z) for n, layer, angle, z in hits]


def stretched(hits):
    """Spreads hits that mostly have to stay unused, as far as the detector's ends.

    It stretches the errors and the starts too, so a vertex that was over about 2 mm from the center
    goes out of range. For steep tracks, see `steep`.
    """
    return [(n, layer, angle, 5 * z) for n, layer, angle, z in hits if abs(5 * z) <= 750000]


def steep_trail():
    """Returns the places of a particle's hits, as far as the detector goes."""
    curvature = (below(4000) - 1999.5) / 1e9  # In 1 / um, and never 0.
    slope = (1200 + below(1200)) / 1000 * [-1, 1][below(2)]
    direction, start = below(360000), [-9500, 0, 9500][below(3)]
    places = []
    for layer in range(10):
        turn = math.asin(curvature * (100000 + 50000 * layer) / 2)
        angle = direction + round(1000 * math.degrees(turn)) + below(11) - 5
        z = start + round(slope * 2 * turn / curvature) + below(101) - 50
        if abs(z) <= 750000:
            places.append((layer, angle % 360000, z))
    return places


def steep(hits):
    """Moves the hits onto new tracks, with slopes from 1.2, the simulator's steepest, to 2.4.

    Most leave through the detector's ends, the steepest just after their fifth hit.
    """
    places = []
    while len(places) < len(hits):
        places += steep_trail()
    return [(n, *place) for (n, *_), place in zip(shuffled(hits), places)]


def piled(hits):
    """Adds piles around some of the hits, of sizes on both sides of each limit on crowding."""
    more = []
    for size in [20, 40, 60, 64, 70, 130, 1000, 1900, 2040, 2100] * 3:
        _, layer, angle, z = hits[below(len(hits))]
        for _ in range(size):
            place = (layer, (angle + below(40)) % 360000, z + below(300))
            more.append((len(hits) + len(more), *place))
    return hits + more


def doubled(hits):
    """Gives a tenth of the hits a twin, so that hit numbers have to settle ties."""
    return hits + [(len(hits) + n, *place) for n, *place in hits if below(10) == 0]


kinds = [shuffled, renumbered, squeezed, stretched, steep, piled, doubled]
[kind] = [kind for kind in kinds if kind.__name__ == sys.argv[1]]
for hit in kind([tuple(map(int, line.split())) for line in sys.stdin if line[0] != "#"]):
    print(*hit)
