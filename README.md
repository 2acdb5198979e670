# Old Link Forwarder

`forwarder` packs a list of moved web addresses into a small file, and looks them up in it. It
follows chains of moves to their ends, learns the few rewrites that explain them, and puts the old
paths in a minimal automaton whose final states name those rewrites.

Build it with `stet build -o forwarder`. A list has an old path and a new one on each line, as
[demo/moves.txt](demo/moves.txt) does.

    $ ./forwarder pack demo/moves.txt -o moves.pack
    line 15: /help is in a loop, and moves to /support
    line 16: /support is in a loop, and moves to /help
    line 17: /jobs has 2 destinations: /zenith/careers, /zenith/about (line 18)
    moves:    10 (3 shortened from chains)
    left out: 3
    rewrites: 3
    states:   119
    bytes:    246 (the list has 708)

    $ ./forwarder resolve moves.pack /catalog/Big_Anvil.html
    /zenith/shop/big-anvil

    $ ./forwarder odd moves.pack
    /acme/products/magnet	/zenith/shpo/magnet	expected /zenith/shop/magnet

    $ ./forwarder rewrites moves.pack
    6	/zenith/shop/{-1} with "acme" as "zenith"
    3	/zenith/shop/{-1} in lower case with ".html" as "", "_" as "-"
    1	/zenith/shpo/{-1}

| Command | What it does |
|-|-|
| `pack MOVES -o PACK` | Saves the pack, and prints a line for each path that's left out. `-` reads standard input. |
| `resolve PACK [PATH...]` | Prints each path's destination, or an empty line if it has none. With no paths, it answers each line of standard input as it arrives. |
| `odd PACK` | Prints the moves that break the usual pattern, and where the pattern would have sent them. |
| `rewrites PACK` | Prints each rewrite, after the number of moves that use it. |
| `list PACK` | Prints every move, as a list that `pack` can read. |

It exits with 1 if `pack` left a path out or `resolve` didn't find one, and with 2 on an error.

In a rewrite, `{3}` is the old path's third segment, `{-1}` is its last, and `{3..-1}` is those two
and all between. A segment ends at `/`, `?`, `&` or `=`. A move that no pattern explains gets a
rewrite of its own, which costs only space. [NOTES.md](NOTES.md) has the finer rules, and the top of
src/pack.stet has the file's format.

## Size and speed
These were measured on four cores, with the million moves that test/made_up_site.py makes up.

| | |
|-|-|
| The list | 72 MB, or 12.6 MB sorted and gzipped |
| The pack | 11.5 MB, mostly the pages' random names. Six rewrites explain all but 104 misspelled moves. |
| Packing | 1.8 s, in 190 MB of memory |
| Resolving | 7 ms to start, and then over a million paths a second |

A million moves from `/p/N` to `/q/N` pack into 153 bytes. A million random ones don't shrink at all.

## How sure it is
**Proved**
- Given which old path moves to which, each chain ends just where following it by hand would. A path
  is left out only if that would never end, or would meet a path with two destinations. Finding
  those links in the list, and the report, are only tested.
- No file can crash or hang the opening of a pack or the lookup of a path, and no list can crash the
  parser. `list`, `odd` and `rewrites` aren't covered: a pack that was forged, checksum and all,
  could keep them busy without limit.

**Checked on every run of `pack`,** before anything is saved
- The pack is read back. Each move has to resolve to exactly its destination, and the automaton has
  to hold no other path.

**Only tested**
- The whole command agrees with a plain model of the spec, on generated lists and on a million moves.
- The automaton has the fewest states possible, and a lookup finds only the paths that it holds.
- The rewrites are few, and the right moves are called odd.
- A pack with a flipped bit or a missing end is refused. A kill, a power loss or a failing disk
  leaves the old pack or the new one.
