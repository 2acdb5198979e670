# Old Link Forwarder

`forwarder` packs a list of moved web addresses into a small file, and looks them up in it. It
follows chains of moves to their ends, learns the few rewrites that explain them, and puts the old
paths in a minimal automaton whose final states name those rewrites.

Build it with `stet build -o forwarder`. A list has an old path and a new one on each line, as
[demo/moves.txt](demo/moves.txt) does.

    $ ./forwarder pack demo/moves.txt -o moves.pack
    line 15: /help is in a loop, and moves to /support
    line 16: /support is in a loop, and moves to /help
    line 17: /jobs has 2 destinations: /zenith/careers, /zenith/about (line 18)
    moves:    10 (3 shortened from chains)
    left out: 3
    rewrites: 3
    states:   119
    bytes:    246 (the list has 708)

    $ ./forwarder resolve moves.pack /catalog/Big_Anvil.html
    /zenith/shop/big-anvil

    $ ./forwarder odd moves.pack
    /acme/products/magnet	/zenith/shpo/magnet	expected /zenith/shop/magnet

    $ ./forwarder rewrites moves.pack
    6	/zenith/shop/{-1} with "acme" as "zenith"
    3	/zenith/shop/{-1} in lower case with ".html" as "", "_" as "-"
    1	/zenith/shpo/{-1}

| Command | What it does |
|-|-|
| `pack MOVES -o PACK` | Saves the pack, and prints a line for each path that's left out. `-` reads standard input. |
| `pack --slash MOVES -o PACK` | The same, but gives destinations [a final slash](#adding-a-final-slash). |
| `resolve PACK [PATH...]` | Prints each path's destination, or an empty line if it has none. With no paths, it answers each line of standard input as it arrives. |
| `odd PACK` | Prints the moves that break the usual pattern, and where the pattern would have sent them. If any moves are unjudged, it counts them on standard error. |
| `odd --unjudged PACK` | Prints the moves that couldn't be judged, as `list` would. |
| `rewrites PACK` | Prints each rewrite, after the number of moves that use it. |
| `list PACK` | Prints every move, as a list that `pack` can read. |

It exits with 1 if `pack` left a path out or `resolve` didn't find one, and with 2 on an error.

So that a failed export doesn't spoil the pack, `pack` refuses a list that has no moves, or whose
last line has no line end. A cut that falls just between two lines can't be seen, and the lines
before it are packed, so check that the export succeeded too.

`--out` can't be a device or a pipe, except that `-o /dev/null` is a dry run.

Each move is usual, odd or *unjudged*. It's unjudged if there's no pattern to compare it with, as in
a folder of 50 or more moves like `/node/17` to `/story/big-anvil`. It still resolves as listed.

`odd` is a guess. It can miss a misspelling that 3 or more pages share, since that may be learned as
a renaming, and it can report a rare renaming that's right.

Where `ace` becomes `zenith`, a move that leaves `fireplace` alone isn't odd. That also hides a
renaming that was forgotten inside a longer word. If more of a folder's pages have such words than
have the name itself, its commonest rewrite renames nothing, and correct moves can still be
reported.

After `--slash`, a folder's pages and its files are counted as separate patterns. So two pages and a
file show no pattern, and a plain page can be reported in a folder where most moves keep a query.

A slash that was withheld for a path that's left out looks to `odd` like a missing one, since the
pack doesn't have that path.

A path that isn't UTF-8 is only found through standard input. As an argument to `resolve`, it's
answered as if it hadn't moved.

Older packs still open. A pack that needs format 2, as one with a `where` below does, is refused by
the program from before that format, which says that it isn't a pack. Update the server first.
[NOTES.md](NOTES.md) has the finer rules, and the top of src/pack.stet has the file's format.

## Destinations with a `#`
A destination's *page* is all that comes before its first `#`, which is what a browser asks for. A
destination that's an old path as written is followed. Otherwise, if its page is an old path, the
move goes wherever that page finally goes. It keeps its `#` part, unless that place has its own or
would then be an old path.

| The list | What becomes of `/a` |
|-|-|
| `/a /b#top` and `/b /c` | It goes to `/c#top`. |
| `/a /b#top` and `/b /c#end` | It goes to `/c#end`. |
| `/a /b#top`, `/b /c` and `/c#top /d` | It goes to `/c`. |
| `/a /a#top` | It's reported as a loop. |
| `/a #todo` | The line is bad, since there's no page. |

Lookups are byte for byte, so listing `/b` doesn't redirect `/b#top`. Other spellings of one page,
such as `/caf%C3%A9` and `/café`, or a relative destination, can hide a loop.

## Adding a final slash
`pack --slash` follows chains first. Then it puts a slash at the end of each destination's
*address*, which is all that comes before its first `?` or `#`.

| Destination | With `--slash` |
|-|-|
| /shop/anvil | /shop/anvil/ |
| /search?q=a.b | /search/?q=a.b |
| /guide#top | /guide/#top |
| /v1.2/docs | /v1.2/docs/ |
| /people/ | The same, since it ends in a slash |
| /assets/guide.pdf | The same, since a `.` after the last slash marks a file |
| //cdn.example/logo, https://partner.example/shop, next/page | The same, since an address that starts with `//`, or not with `/`, may be another site's |

The slashes are part of the pack, so `resolve`, `list`, `odd` and `rewrites` show them, and the
program from before this option reads it. Old paths never change, and the report quotes the list as
you wrote it.

A destination also stays as it is if the slash would make it or its page one of the list's old
paths, even one that's left out. Otherwise `/a /b` and `/b/ /c` would send a visitor on twice, and
`/faq/ /faq#top` would send one round for ever. Such a move is still packed, and the exit code is
the same, but `pack` names it on standard error so that you can mend the list:

    no slash: /faq/ moves to /faq#top, since /faq/ is an old path

`odd` allows for all this. A move isn't odd if it's what the folder's commonest rewrite gives once
the slash is put, or left off, as `--slash` would have it, and the expected destination follows
suit. A page that lacks the slash of the pages beside it, or has one that they lack, is odd.

## Reading a rewrite
`{3}` is the old path's third segment, `{-1}` is its last, and `{3..-1}` is those two and all
between. A segment ends at `/`, `?`, `&` or `=`. The rest is fixed text, in which a `{` is doubled,
unless the pack is in format 1.

A rewrite that ends in `where` cuts one segment into a `{title}`, and perhaps an `{id}` of digits.

| Old | New | Rewrite |
|-|-|-|
| /forum/123-big-anvil | /t/123 | `/t/{id} where {-1} is {id}-{title}` |
| /kb/123-big-anvil.html | /help/big-anvil | `/help/{title} where {-1} is {id}-{title}.html` |
| /store/big-anvil-p-123.html | /p/123/big-anvil | `/p/{id}/{title} where {-1} is {title}-p-{id}.html` |
| /art/123/big-anvil | /a/big-anvil-123 | `/a/{title}-{-2} where {-1} is {title}` |
| /files/Big%20Anvil.pdf | /assets/big-anvil.pdf | `/assets/{title} in lower case with "%20" as "-" where {-1} is {title}` |
| /Pages/BigAnvil.aspx | /pages/big-anvil | `/pages/{title} split at capitals by "-" in lower case where {-1} is {title}.aspx` |

These change the title and the copied segments, but not the fixed text or `{id}`:
- `split at capitals by "-"` puts a hyphen before each ASCII capital that follows a lower-case ASCII
  letter.
- `in lower case` lowers ASCII capitals.
- `with "acme" as "zenith"` replaces that text wherever it appears. In a rewrite with `where`, it
  comes after the other two, so it finds `Acme` too. In any other, it comes first.

### What isn't learned
These moves get rewrites of their own, or several for one folder, and still resolve correctly.
- A new name that isn't made from the old path, or a title whose words are dropped or reordered.
- A name that's split in another way, such as `XMLParser` to `xml-parser`, or `Top10` to `top-10`.
- Changes to accented letters, and decoding any escape but `%20`.
- An id with letters in it, or with nothing between it and its title, as in `anvil123`.
- Cutting two segments of one path, or joining two that are both more than a number.
- A shape, or a renamed word, that fewer than 3 pages show.
- More than 4 replacements in one rewrite, or a path of more than 64 segments.
- One cut for both the pages at a folder's top and those in subfolders that are kept. That takes two.

Where a folder's moves all have one of the six shapes, one rewrite normally explains at least 99% of
them, even if every title has a renamed word. It can explain fewer in these kinds of folder, whose
moves still resolve correctly:
- The old name is also part of other words, as `ace` is of `fireplace`.
- A name has two words, as when `acme` becomes `acme-group`.
- `--slash` treats the moves differently, as it does pages and files.
- Some titles are just the renamed word, the rest nearly all end with it, and both the old names and
  the new ones have a fixed word before the title.
- The titles are all one word, and keep an ending like `.en.html`.
- The titles are all one word, and come after a `.`, as in `123.anvil`.
- Only a few of the pages have capitals.

## Size and speed
These were measured on four cores, with the million moves that test/made_up_site.py makes up.

| | |
|-|-|
| The list | 72 MB, or 12.6 MB sorted and gzipped |
| The pack | 11.5 MB, mostly the pages' random names. Six rewrites explain all but 104 misspelled moves. |
| Packing | 3.5 s, in 230 MB of memory |
| Packing with `--slash` | About a tenth longer, in 335 MB of memory |
| Resolving | 7 ms to start, and then over a million paths a second |

The million moves of test/reshaped_site.py, which have all six shapes above, pack in 8 s and 375 MB
of memory, from 57 MB to 16 MB.

A million moves from `/p/N` to `/q/N` pack into 153 bytes. A million random ones don't shrink at all.

## How sure it is
The claims at the top of src/main.stet cover all that the command saves. They're stated in terms of
src/by_hand.stet, which says what it means to follow a list by hand.

**Proved**
- The moves that are read are exactly those on the list's lines. A list is refused just if it has a
  bad line, has no line end on its last line, or has no moves, and no pack is saved from such a
  list. The first bad line is named, or else a last line that has no end.
- Once chains are followed, [through any `#`](#destinations-with-a-), every listed path has either
  exactly its final destination, with the `#` part that it's due, or a report. A reported path has
  no final destination, and the reason is true: it has two destinations, is in a loop, or only leads
  to one of those. The report is printed before the pack is saved. Its wording and order, and that
  no path is in it twice, are only tested.
- With `--slash`, each final destination gets a slash just as [described above](#adding-a-final-slash),
  and without it none does. Either way, no old path changes, and neither a destination nor its page
  is, byte for byte, one of the list's old paths. The `no slash:` lines are only tested.
- The rewrite that's learned for a move gives that move's destination.
- No file can crash or hang the opening of a pack or the lookup of a path, and no list can crash the
  parser, as long as memory lasts. A pack only opens if its checksum matches. But one that was
  forged, checksum and all, could give an answer too long for memory, or keep `list`, `odd` and
  `rewrites` busy without limit.
- Nothing is saved but a pack, and only where `pack` found no file, or an ordinary one that's empty
  or starts as a pack does. It looks again just before saving, but won't notice a file that's put
  there during the save itself.
- When `pack` refuses, it has saved nothing, and it has no other way to change a file.

**Checked on every run of `pack`,** before anything is saved
- The pack sends each listed path to exactly its final destination, with any slash that it's due. It
  has nothing for a path that was reported or wasn't listed.
- Building the pack isn't proved. Instead `pack` reads its bytes back with the lookup that `resolve`
  uses, and stops if they're wrong. That check is proved to catch any wrong answer.

**Only tested**
- `pack` gets to its end, without crashing or failing that check. The proofs say that what it saves
  is right, and not that it saves anything.
- That each command reads the file that you name.
- That `-o /dev/null` is a dry run, and that a name such as /dev/stdout is refused even when it leads
  to an ordinary file.
- How `resolve` reads its paths and prints its answers, what `list` and `rewrites` print, the counts
  and the exit codes. `pack`, `resolve` and `list` agree with plain models of the spec, on generated
  paths and sites, on near misses of those paths, and on a million moves.
- Each move's verdict agrees with a plain model of the counting rules in NOTES.md, and the count of
  unjudged moves is the number that `--unjudged` prints. Those rules count learned rewrites, which
  are a best guess, so `odd` can report a right move or miss a wrong one.
- `odd` finds just the planted mistakes in made-up folders that `--slash` treats unevenly, and in
  those whose other words contain the old name.
- One rewrite explains at least 99% of a folder that has one of the six shapes, on made-up folders
  and on a million moves, apart from the kinds above. Different rewrites are printed
  differently.
- A pack from before format 2 reads as it did, and a pack with a cut is marked as format 2.
- The automaton has the fewest states possible, the rewrites are few, and the order of the lines
  doesn't change the pack.
- A pack with a flipped bit or a missing end is refused. A kill, a power loss or a failing disk
  leaves the old pack or the new one.
