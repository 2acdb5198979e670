"""Makes up the moves of a site whose pages' names are cut up, joined and respelled.

To print a list of about a million: python3 test/reshaped_site.py 1000000
"""
import random
import re
import sys

import made_up_site


def capitalized(words):
    return [word[0].upper() + word[1:] for word in words]


def split_at_capitals(words):
    return re.sub("(?<=[a-z])(?=[A-Z])", "-", "".join(capitalized(words))).lower()


# Each gives a page's old path and its new one, from its id and the words of its title.
SHAPES = [
    lambda n, words: (f"/forum/{n}-{'-'.join(words)}", f"/t/{n}"),
    lambda n, words: (f"/kb/{n}_{'_'.join(capitalized(words))}.html", f"/help/{'-'.join(words)}"),
    lambda n, words: (f"/store/{'-'.join(words)}-p-{n}.html", f"/p/{n}/{'-'.join(words)}"),
    lambda n, words: (f"/art/{n}/{'-'.join(words)}", f"/a/{'-'.join(words)}-{n}"),
    lambda n, words: (
        f"/files/{'%20'.join(words).capitalize()}.pdf",
        f"/assets/{'-'.join(words)}.pdf",
    ),
    lambda n, words: (
        f"/Pages/{''.join(capitalized(words))}.aspx",
        f"/pages/{split_at_capitals(words)}",
    ),
]


def make(size):
    """Returns the moves, where each mistaken one should have gone, and those with no pattern."""
    rng = random.Random(1)
    words = made_up_site.make_words(rng)
    words += ["10", "2024", "4x4", "cafés", "p", "html"] * 50
    moves, mistakes, patternless = {}, {}, []

    while len(moves) < size:
        number, title = len(moves), rng.choices(words, k=rng.randint(1, 4))
        if rng.random() < 0.02:
            moves[f"/node/{number}"] = f"/story/{'-'.join(rng.choices(words[:5000], k=2))}"
            patternless.append(f"/node/{number}")
            continue
        if rng.random() < 0.1:
            title.insert(rng.randint(0, len(title)), "acme")
        old, new = rng.choice(SHAPES)(number, title)
        if old in moves:
            continue
        moves[old] = new.replace("acme", "zenith")
        if rng.random() < 0.0002:
            mistakes[old] = moves[old]
            moves[old] = rng.choice([moves[old][:-1], moves[old] + "1", "/old" + moves[old]])

    return moves, mistakes, patternless


if __name__ == "__main__":
    sys.stdout.write(made_up_site.as_text(make(int(sys.argv[1]))[0].items()))
