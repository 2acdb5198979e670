#!/usr/bin/env python3
"""Runs a million moves that reshape their pages' names through the built program."""
import sys

sys.dont_write_bytecode = True
import made_up_site
import reshaped_site
from program import run, run_with_messages

moves, mistakes, patternless = reshaped_site.make(1_000_000)
run("pack", "-", "-o", "shapes.pack", given=made_up_site.as_text(moves.items()))
assert run("resolve", "shapes.pack", given="\n".join(moves)) == list(moves.values())

# Most of these fit a rewrite, but that doesn't redirect them.
near_misses = [old.replace("1", "2", 1).replace("a", "o", 2) for old in list(moves)[:200_000]]
answers = run("resolve", "shapes.pack", given="\n".join(near_misses), exit_code=1)
assert answers == [moves.get(near, "") for near in near_misses]

# Each shape has one rewrite, and no two rewrites look alike.
uses, descriptions = zip(*(line.split("\t") for line in run("rewrites", "shapes.pack")))
assert sum(map(int, uses[:6])) == len(moves) - len(mistakes) - len(patternless), uses[:12]
assert len(set(descriptions)) == len(descriptions)

assert run_with_messages("odd", "shapes.pack") == (
    [f"{old}\t{moves[old]}\texpected {mistakes[old]}" for old in sorted(mistakes)],
    f"unjudged: {len(patternless):,} (odd --unjudged lists them)\n",
)
assert run_with_messages("odd", "--unjudged", "shapes.pack") == (
    [f"{old}\t{moves[old]}" for old in sorted(patternless)],
    "",
)
