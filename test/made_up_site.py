"""Makes up the moves of a company that's halfway through changing its name from Acme to Zenith.

To print a list of about a million: python3 test/made_up_site.py 1000000
"""
import random
import sys


def make_words(rng):
    """Returns 5,000 words that can be said but mean nothing."""
    syllables = [c + v for c in "bdfgklmnprstvz" for v in "aeiou"]
    return ["".join(rng.choices(syllables, k=rng.randint(2, 4))) for _ in range(5000)]


def make(size):
    """Returns the moves in no order, and the paths whose destinations were misspelled."""
    rng = random.Random(1)
    words = make_words(rng)
    moves, typos = {}, []

    def title():
        chosen = rng.choices(words, k=rng.randint(1, 3))
        if rng.random() < 0.1:
            chosen.insert(rng.randint(0, len(chosen)), "acme")
        return "-".join(chosen)

    def renamed(text):
        return text.replace("acme", "zenith")

    while len(moves) < size:
        kind, number, name = rng.random(), len(moves), title()
        if kind < 0.45:
            rest = f"{rng.choice(words[:40])}/{number}-{name}"
            old, new = f"/acme/products/{rest}", renamed(f"/zenith/shop/{rest}")
            if rng.random() < 0.0002:
                new = new.replace("/shop/", f"/shop{number}/")
                typos.append(old)
            moves[old] = new
            if rng.random() < 0.2:  # It had already moved once.
                moves[f"/catalog/{rest}.html"] = old
        elif kind < 0.65:
            date = f"{rng.randint(2005, 2026)}/{rng.randint(1, 12):02}/{rng.randint(1, 28):02}"
            moves[f"/blog/{date}/{name}"] = renamed(f"/zenith/news/{name}")
        elif kind < 0.75:
            folders = "/".join(rng.choices(words[:12], k=rng.randint(1, 4)))
            page = name.title().replace("-", "_")
            moves[f"/wiki/{folders}/{page}"] = renamed(f"https://help.example/{folders}/{name}")
        elif kind < 0.97:
            moves[f"/forum.php?topic={number}"] = f"/zenith/community/{number}"
        else:
            moves[f"/offers/{name}.html"] = "/zenith/offers.html"

    listed = list(moves.items())
    rng.shuffle(listed)
    return listed, typos


def as_text(moves):
    return "".join(f"{old}\t{new}\n" for old, new in moves)


if __name__ == "__main__":
    sys.stdout.write(as_text(make(int(sys.argv[1]))[0]))
