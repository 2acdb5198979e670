#!/usr/bin/env python3
"""Runs large folders that are easy to misjudge, and long chains with a #, through the program."""
import random
import sys

sys.dont_write_bytecode = True
import made_up_site
from program import run

rng = random.Random(1)
words = made_up_site.make_words(rng)
SIZE = 50_000


def pack(moves, *options, exit_code=0):
    text = "".join(f"{old} {new}\n" for old, new in moves.items())
    return run("pack", *options, "-", "-o", "folder.pack", given=text, exit_code=exit_code)


def title(*others):
    chosen = rng.choices(words, k=rng.randint(1, 3))
    for word in others:
        chosen.insert(rng.randint(0, len(chosen)), word)
    return chosen


def expect_just_mistakes(moves, *options, as_packed=lambda new: new):
    """Misplaces 20 moves, which odd has to find. Returns the commonest rewrite's share."""
    wrong = {old: f"/x{n}{moves[old]}" for n, old in enumerate(rng.sample(sorted(moves), 20))}
    pack(moves | wrong, *options)
    assert run("odd", "folder.pack") == [
        f"{old}\t{as_packed(wrong[old])}\texpected {as_packed(moves[old])}" for old in sorted(wrong)
    ]
    return int(run("rewrites", "folder.pack")[0].split("\t")[0]) / len(moves)


def renamed(chosen, name):
    return "-".join("zenith" if word == name else word for word in chosen)


def with_slash(new):
    address, mark, query = new.partition("?")
    return new if address.endswith(("/", ".pdf")) else f"{address}/{mark}{query}"


# Every title has the renamed word.
titles = [["acme"] + title() for _ in range(SIZE)]
pages = {
    f"/Pages/{''.join(map(str.title, each))}.aspx": f"/pages/{renamed(each, 'acme')}"
    for each in titles
}
assert expect_just_mistakes(pages) >= 0.99

titles = [title("acme") for _ in range(SIZE)]
kb = {
    f"/kb/{n}-{'-'.join(each)}.html": f"/help/{renamed(each, 'acme')}"
    for n, each in enumerate(titles)
}
assert expect_just_mistakes(kb) >= 0.99

# The old name is in a fifth of the titles, and inside another word in 1.5%.
shares = {"ace": 0.2, "space": 0.015}
titles = [title(*(word for word in shares if rng.random() < shares[word])) for _ in range(SIZE)]
tips = {
    f"/tips/{n}-{'-'.join(each)}.html": f"/advice/{renamed(each, 'ace')}"
    for n, each in enumerate(titles)
}
expect_just_mistakes(tips)
expect_just_mistakes(tips, "--slash", as_packed=with_slash)

# A folder of pages and one of files, each with 1% of three other kinds.
for weights in [(97, 1, 1, 1), (1, 97, 1, 1)]:
    ends = rng.choices(["", ".pdf", "/", "?page=2"], weights, k=SIZE)
    names = [f"{rng.choice(words)}-{n}{end}" for n, end in enumerate(ends)]
    shop = {f"/shop/{name}": f"/item/{name}" for name in names}
    expect_just_mistakes(shop, "--slash", as_packed=with_slash)

# A chain of a million pages. The last two # parts would make old paths, so the one before is kept.
last = 1_000_000
chain = {f"/p/{n}": f"/p/{n + 1}#{n}" for n in range(last)}
blocked = {f"/end#{n}": "/other" for n in (last - 1, last - 2)}
assert pack(chain | blocked | {f"/p/{last}": "/end"}) == []
answers = run("resolve", "folder.pack", given="\n".join(chain))
assert answers == [f"/end#{last - 3}"] * (last - 2) + ["/end"] * 2

report = pack(chain | {f"/p/{last}": "/p/0#again"}, exit_code=1)
assert len(report) == last + 1 and report[0] == "line 1: /p/0 is in a loop, and moves to /p/1#0"
