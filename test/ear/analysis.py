"""Works out from a recording which notes were played, and how many times."""
import cmath
import math

RATE = 48000
AUDIBLE = 0.01

# The pitches come from the notes' names, and not from the page's own table.
NAMES = "C C# D D# E F F# G G# A A# B".split()
KEYS = {f"{NAMES[key % 12]}{key // 12 - 1}": 440 * 2 ** ((key - 69) / 12) for key in range(53, 84)}


def between(samples, start, end):
    return samples[round(start * RATE) : round(end * RATE)]


def peak(samples):
    return max(map(abs, samples))


def peak_each_hundredth(samples):
    frame = RATE // 100
    return [peak(samples[at : at + frame]) for at in range(0, len(samples), frame)]


def notes_in(samples):
    """The keys from F3 to B5 that sound. One that's over 10 cents out of tune is marked with a ?."""
    taper = math.tau / len(samples)
    tapered = [sample * (1 - math.cos(taper * i)) for i, sample in enumerate(samples)]

    def strength(hertz):
        turn, total = cmath.exp(1j * math.tau * hertz / RATE), 0
        for sample in tapered:
            total = total * turn + sample
        return abs(total)

    def is_in_tune(name):
        either_side = [KEYS[name] * 2 ** (cents / 1200) for cents in (-20, 20)]
        return all(strengths[name] > strength(hertz) for hertz in either_side)

    strengths = {name: strength(hertz) for name, hertz in KEYS.items()}
    sounding = [name for name in KEYS if strengths[name] > max(strengths.values()) / 10]
    return " ".join(name if is_in_tune(name) else f"{name}?" for name in sounding)


def stroke_times(samples):
    """When each stroke lands, in hundredths of a second."""
    # Repeated differences leave the sharp edge of a stroke, and drop its ringing and its echo.
    sharpened = samples
    for _ in range(3):
        sharpened = [later - earlier for earlier, later in zip(sharpened, sharpened[1:])]
    edges, levels = peak_each_hundredth(sharpened), peak_each_hundredth(samples)
    least_edge = max(edges) / 10
    return [
        i
        for i in range(1, len(edges))
        if levels[i] > AUDIBLE and edges[i] > max(least_edge, 2 * max(edges[max(i - 5, 0) : i]))
    ]
