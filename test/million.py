#!/usr/bin/env python3
"""Runs a million moves through each command of the built program, and checks all that it prints."""
import os
import sys

sys.dont_write_bytecode = True
import made_up_site
from program import run

moves, typos = made_up_site.make(1_000_000)
step = dict(moves)
final = {old: step.get(new, new) for old, new in moves}
assert not any(new in step for new in final.values()), "no page has moved more than twice"

broken = [("/a", "/b"), ("/b", "/a"), ("/c", "/d"), ("/c", "/e"), ("/f", "/c")]
text = made_up_site.as_text(moves + broken)
report = run("pack", "-", "-o", "pack", given=text, exit_code=1)
assert [line.split()[2] for line in report] == ["/a", "/b", "/c", "/f"], report
assert os.path.getsize("pack") < len(text) / 6

assert run("resolve", "pack", given="\n".join(final)) == list(final.values())
assert run("list", "pack") == [f"{old}\t{final[old]}" for old in sorted(final)]

near_misses = [near for old, _ in moves[:200_000] for near in (old[:-1], old + "1", old + "/")]
answers = run("resolve", "pack", given="\n".join(near_misses), exit_code=1)
assert answers == [final.get(near, "") for near in near_misses]

# The misspelled moves are odd, with those that lead to them. The site's six rules explain the rest.
misspelled = {step[old] for old in typos}
odd = sorted(old for old, new in final.items() if new in misspelled)
assert [line.split("\t")[0] for line in run("odd", "pack")] == odd
uses = [int(line.split("\t")[0]) for line in run("rewrites", "pack")]
assert sum(uses[:6]) == len(final) - len(odd) and sum(uses) == len(final), uses

# None of this site's rules needs a cut, so none is learned, and the pack keeps to its known size.
assert len(odd) == 104 and run("odd", "--unjudged", "pack") == []
assert os.path.getsize("pack") <= 11_479_681 * 1.01
assert [line.split("\t")[1] for line in run("rewrites", "pack")[:6]] == [
    '/zenith/shop/{3..-1} with "acme" as "zenith"',
    "/zenith/community/{-1}",
    '/zenith/news/{-1} with "acme" as "zenith"',
    'https://help.example/{2..-1} in lower case with "Acme" as "zenith", "_" as "-"',
    '/zenith/shop/{2..-1} with ".html" as "", "acme" as "zenith"',
    "/zenith/offers.html",
]

# With --slash, the same rules explain the same moves. Only the site's own pages get a slash.
assert not any("?" in new or "#" in new or new.endswith("/") for new in final.values())
slashed = {
    old: new + "/" if new.startswith("/") and "." not in new.rsplit("/", 1)[1] else new
    for old, new in final.items()
}
assert run("pack", "--slash", "-", "-o", "pack", given=text, exit_code=1) == report
assert run("list", "pack") == [f"{old}\t{slashed[old]}" for old in sorted(final)]
assert [line.split("\t")[0] for line in run("odd", "pack")] == odd
assert [int(line.split("\t")[0]) for line in run("rewrites", "pack")][:6] == uses[:6]
