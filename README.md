# Old Link Forwarder

Say that your site's pages have moved, and you have a list of each old address and its new one.
`forwarder` packs that list into a small file, which a server can use to look up where each visitor
should go. It's made for lists of a million moves.

If a page has moved twice, its visitors go straight to the last place. A path that you didn't list
is never redirected. The program also tells you of mistakes in the list, such as a loop, a path with
two destinations, or a move that looks misspelled beside its neighbors.

## Packing a list
A list has one move on each line: the old path, some spaces or a tab, and the new one. Blank lines
and lines that start with `#` are skipped. [demo/moves.txt](demo/moves.txt) is a short list with a
few mistakes in it. From this folder, build the program and pack that list:

    $ stet build -o forwarder
    $ ./forwarder pack demo/moves.txt -o moves.pack
    line 15: /help is in a loop, and moves to /support
    line 16: /support is in a loop, and moves to /help
    line 17: /jobs has 2 destinations: /zenith/careers, /zenith/about (line 18)
    moves:    10 (3 shortened from chains)
    left out: 3
    rewrites: 3
    states:   119
    bytes:    246 (the list has 708)

The first three lines name the paths that were left out, because the list gives them no one place to
go. The other ten are in moves.pack. Now look one up. This page moved twice, and the answer is where
it ended:

    $ ./forwarder resolve moves.pack /catalog/Big_Anvil.html
    /zenith/shop/big-anvil

Most moves follow a few rules, such as "keep the name, but put it in /zenith/shop". The program
learns those rules, which it calls *rewrites*, and saves them in place of the destinations. That's
part of why a pack is small, and it's how `odd` can point out a move that breaks the pattern:

    $ ./forwarder odd moves.pack
    /acme/products/magnet	/zenith/shpo/magnet	expected /zenith/shop/magnet

    $ ./forwarder rewrites moves.pack
    6	/zenith/shop/{-1} with "acme" as "zenith"
    3	/zenith/shop/{-1} in lower case with ".html" as "", "_" as "-"
    1	/zenith/shpo/{-1}

An odd move still goes where the list says. If it's a mistake, mend the list and pack it again.

## Commands
| Command | What it does |
|-|-|
| `pack MOVES -o PACK` | Saves the pack, and prints a line for each path that's left out. `-` reads standard input. |
| `pack --slash MOVES -o PACK` | The same, but gives destinations [a final slash](#adding-a-final-slash). |
| `resolve PACK [PATH...]` | Prints each path's destination, or an empty line if it has none. With no paths, it answers each line of standard input as it arrives. |
| `odd PACK` | Prints the moves that break the usual pattern, and where the pattern would have sent them. If any moves are unjudged, it counts them on standard error. |
| `odd --unjudged PACK` | Prints the moves that couldn't be judged, as `list` would. |
| `rewrites PACK` | Prints each rewrite, after the number of moves that use it. |
| `list PACK` | Prints every move, as a list that `pack` can read. |

It exits with 1 if `pack` left a path out or `resolve` didn't find one, and with 2 on an error.

`pack` saves nothing from a list that has a bad line. So that a failed export doesn't spoil the
pack, it also refuses a list that has no moves, or whose last line has no line end.

`pack` only replaces an empty file or another pack, so it can't overwrite your list. `-o`, which is
short for `--out`, can't name a device or a pipe, except that `-o /dev/null` is a dry run.

To `odd`, each move is usual, odd or *unjudged*. It's unjudged if there's no pattern to compare it
with, as in a folder of 50 or more moves like `/node/17` to `/story/big-anvil`. It still resolves as
listed. [NOTES.md](NOTES.md) says how moves are judged, and has the other fine points.

## Destinations with a `#`
A destination's *page* is all that comes before its first `#`, which is what a browser asks for. A
destination that's an old path as written is followed. Otherwise, if its page is an old path, the
move goes wherever that page finally goes. It keeps its `#` part, even a bare `#`, unless that place
has its own or would then be an old path.

| The list | What becomes of `/a` |
|-|-|
| `/a /b#top` and `/b /c` | It goes to `/c#top`. |
| `/a /b#top` and `/b /c#end` | It goes to `/c#end`. |
| `/a /b#top`, `/b /c` and `/c#top /d` | It goes to `/c`. |
| `/a /a#top` | It's reported as a loop. |
| `/a #todo` | The line is bad, since there's no page. |

## Adding a final slash
`pack --slash` follows chains first. Then it puts a slash at the end of each destination's
*address*, which is all that comes before its first `?` or `#`.

| Destination | With `--slash` |
|-|-|
| /shop/anvil | /shop/anvil/ |
| /search?q=a.b | /search/?q=a.b |
| /guide#top | /guide/#top |
| /v1.2/docs | /v1.2/docs/ |
| /people/ | The same, since it ends in a slash |
| /assets/guide.pdf | The same, since a `.` after the last slash marks a file |
| //cdn.example/logo, https://partner.example/shop, next/page | The same, since an address that starts with `//`, or not with `/`, may be another site's |

The slashes are part of the pack, so `resolve`, `list`, `odd` and `rewrites` show them. The option
doesn't change the old paths, the exit code or the report, which quotes the list as you wrote it.

A destination also stays as it is if the slash would make it or its page one of the list's old
paths, even one that's left out. Otherwise `/a /b` and `/b/ /c` would send a visitor on twice, and
`/faq/ /faq#top` would send one round for ever. Such a move is still packed, but `pack` names it on
standard error so that you can mend the list:

    no slash: /faq/ moves to /faq#top, since /faq/ is an old path

`odd` allows for all this. A move isn't odd if it's what the folder's commonest rewrite gives once
the slash is put, or left off, as `--slash` would have it, and the expected destination follows
suit. A page that lacks the slash of the pages beside it, or has one that they lack, is odd.

## Reading a rewrite
`{3}` is the old path's third segment, `{-1}` is its last, and `{3..-1}` is those two and all
between. A segment ends at `/`, `?`, `&` or `=`. The rest is fixed text, in which a `{` is doubled,
unless the pack is in format 1.

A rewrite that ends in `where` cuts one segment into a `{title}`, and perhaps an `{id}` of digits.
These six shapes of move are learned that way, with lower case and a renamed word too. Where a
folder's moves all have one shape, one rewrite normally explains at least 99% of them, even if every
title has the renamed word.

| Old | New | Rewrite |
|-|-|-|
| /forum/123-big-anvil | /t/123 | `/t/{id} where {-1} is {id}-{title}` |
| /kb/123-big-anvil.html | /help/big-anvil | `/help/{title} where {-1} is {id}-{title}.html` |
| /store/big-anvil-p-123.html | /p/123/big-anvil | `/p/{id}/{title} where {-1} is {title}-p-{id}.html` |
| /art/123/big-anvil | /a/big-anvil-123 | `/a/{title}-{-2} where {-1} is {title}` |
| /files/Big%20Anvil.pdf | /assets/big-anvil.pdf | `/assets/{title} in lower case with "%20" as "-" where {-1} is {title}` |
| /Pages/BigAnvil.aspx | /pages/big-anvil | `/pages/{title} split at capitals by "-" in lower case where {-1} is {title}.aspx` |

These phrases change the title and the copied segments, but not the fixed text or `{id}`:
- `split at capitals by "-"` puts a hyphen before each ASCII capital that follows a lower-case ASCII
  letter.
- `in lower case` lowers ASCII capitals.
- `with "acme" as "zenith"` replaces that text wherever it appears. In a rewrite with `where`, it
  comes after the other two, so it finds `Acme` too. In any other, it comes first.

## Packs and older servers
A pack is saved in format 1 unless one of its rewrites has a `where`, or fixed text that looks like
`{3}` or `{-1}`. Then it's in format 2. `--slash` needs no format of its own. This command prints a
pack's format:

    $ od -An -tu1 -j3 -N1 moves.pack
       1

This program reads both formats. A server with an older `forwarder` can read any pack in format 1,
but may only know that one. It then refuses a pack in format 2, and says that it isn't a pack, so
update the server first. The top of src/pack.stet describes the file.

## Size and speed
These were measured on four cores, with the million moves that test/made_up_site.py makes up.

| | |
|-|-|
| The list | 72 MB, or 12.6 MB sorted and gzipped |
| The pack | 11.5 MB, mostly the pages' random names. Six rewrites explain all but 104 misspelled moves. |
| Packing | About 3 s, in 240 MB of memory |
| Packing with `--slash` | Up to a tenth longer, in 280 MB of memory |
| Resolving | 7 ms to start, and then over a million paths a second |

The million moves of test/reshaped_site.py, which have all six shapes above, pack in 6 s and 385 MB
of memory, from 57 MB to 16 MB.

A million moves from `/p/N` to `/q/N` pack into 153 bytes. A million random ones don't shrink.

## Limits
### Lists and lookups
- If an export is cut short just between two lines, `pack` can't see that, and packs the lines
  before the cut. So check that the export succeeded too.
- Paths are compared byte for byte, so case, a final slash, a query and a host all count, and
  listing `/b` doesn't redirect `/b#top`. Two spellings of one page, such as `/caf%C3%A9` and
  `/café`, can hide a loop, and so can a relative destination.
- A path that isn't UTF-8 is only found through standard input. As an argument to `resolve`, it's
  answered as if it hadn't moved.
- Only use packs that you made. A damaged one is refused, but one that was forged, checksum and all,
  could give an answer too long for memory, or keep `list`, `odd` and `rewrites` busy without limit.

### Where `odd` can be wrong
`odd` is a guess, so it can report a move that's right or miss one that's wrong.
- It can miss a misspelling that 3 or more pages share, since that may be learned as a renaming. It
  can also report a rare renaming that's right.
- Where `ace` becomes `zenith`, a move that leaves `fireplace` alone isn't odd. That also hides a
  renaming that was forgotten inside a longer word.
- Only a folder's commonest rewrite can excuse such a move. If more of the folder's pages have words
  like `fireplace` than have `ace` itself, that rewrite renames nothing, and correct moves can be
  reported.
- After `--slash`, a folder's pages and its files are counted as separate patterns. So two pages and
  a file show no pattern, and a plain page can be reported in a folder where most moves keep a
  query.
- A slash that was withheld for a path that's left out looks to `odd` like a missing one, since the
  pack doesn't have that path.

### What isn't learned
These moves still resolve correctly, but they get rewrites of their own, or several for one folder.
That makes the pack larger, and gives `odd` less to go on.
- A new name that isn't made from the old path, or a title whose words are dropped or reordered.
- A name that's split in another way, such as `XMLParser` to `xml-parser`, or `Top10` to `top-10`.
- Changes to accented letters, and decoding any escape but `%20`.
- An id with letters in it, or with nothing between it and its title, as in `anvil123`.
- Cutting two segments of one path, or joining two that are both more than a number.
- A shape, or a renamed word, that fewer than 3 pages show.
- More than 4 replacements in one rewrite, or a path of more than 64 segments.
- One cut for both the pages at a folder's top and those in subfolders that are kept. That takes
  two.

In these kinds of folder, one rewrite can explain fewer than 99% of the moves, though all have one
shape:
- The old name is also part of other words, as `ace` is of `fireplace`.
- A name has two words, as when `acme` becomes `acme-group`.
- `--slash` treats the moves differently, as it does pages and files.
- Some titles are just the renamed word, the rest nearly all end with it, and both the old names and
  the new ones have a fixed word before the title.
- The titles are all one word, and keep an ending like `.en.html`.
- The titles are all one word, and come after a `.`, as in `123.anvil`.
- Only a few of the pages have capitals.

## What is proved, and what is only tested
The compiler proves some rules for every possible list. The claims at the top of src/main.stet cover
all that the command saves. They're stated in terms of src/by_hand.stet, which says what it means to
follow a list by hand.

**Proved**
- The moves that are read are exactly those on the list's lines. A list is refused just if it has a
  bad line, has no line end on its last line, or has no moves, and no pack is saved from such a
  list. The first bad line is named, or else a last line that has no end.
- Once chains are followed, [through any `#`](#destinations-with-a-), every listed path has either
  exactly its final destination, with the `#` part that it's due, or a report. A reported path has
  no final destination, and the reason is true: it has two destinations, is in a loop, or only leads
  to one of those. The report is printed before the pack is saved. Its wording and order, and that
  no path is in it twice, are only tested.
- With `--slash`, each final destination gets a slash just as
  [described above](#adding-a-final-slash), and without it none does. Either way, no old path
  changes, and neither a destination nor its page is, byte for byte, one of the list's old paths.
  The `no slash:` lines are only tested.
- The rewrite that's learned for a move gives that move's destination.
- No file can crash or hang the opening of a pack or the lookup of a path, and no list can crash the
  parser, as long as memory lasts. A pack only opens if its checksum matches.
- Nothing is saved but a pack, and only where `pack` found no file, or an ordinary one that's empty
  or starts as a pack does. It looks again just before saving, but won't notice a file that's put
  there during the save itself.
- When `pack` refuses, it has saved nothing, and it has no other way to change a file.

**Checked on every run of `pack`,** before anything is saved
- The pack sends each listed path to exactly its final destination, with any slash that it's due. It
  has nothing for a path that was reported or wasn't listed.
- Building the pack isn't proved. Instead `pack` reads its bytes back with the lookup that `resolve`
  uses, and stops if they're wrong. That check is proved to catch any wrong answer.

**Only tested**
- `pack` gets to its end, without crashing or failing that check. The proofs say that what it saves
  is right, and not that it saves anything.
- That each command reads the file that you name.
- That `-o /dev/null` is a dry run, and that a name such as /dev/stdout is refused even when it
  leads to an ordinary file.
- How `resolve` reads its paths and prints its answers, what `list` and `rewrites` print, the counts
  and the exit codes. `pack`, `resolve` and `list` agree with plain models of the spec, on generated
  paths and sites, on near misses of those paths, and on a million moves.
- Each move's verdict agrees with a plain model of the counting rules in NOTES.md, and the count of
  unjudged moves is the number that `--unjudged` prints. Those rules count learned rewrites, which
  are a best guess, so `odd` can report a right move or miss a wrong one.
- `odd` finds just the planted mistakes in made-up folders that `--slash` treats unevenly, and in
  those whose other words contain the old name.
- One rewrite explains at least 99% of a folder that has one of the six shapes, on made-up folders
  and on a million moves, apart from the kinds under [Limits](#what-isnt-learned).
- No two rewrites of a newly made pack are printed alike.
- A pack that an older `forwarder` made still reads the same, and a pack with a `where` is marked as
  format 2.
- The old paths are kept in a minimal automaton, a graph that shares their common beginnings and
  endings, and has the fewest `states` possible. The rewrites are few, and the order of the lines
  doesn't change the pack.
- A pack with a flipped bit or a missing end is refused. A kill, a power loss or a failing disk
  leaves the old pack or the new one.

## Working on the code
`stet test` runs the tests, and `stet prove` proves the claims. `stet test --scripts` also runs the
scripts in test/, which try the built program on real files and on a million moves.

Each file in src/ starts by saying what it's for. These are the places to begin:

| For | Read |
|-|-|
| The commands | main.stet, whose tests are in main.tests and commands/ |
| Reading a list, following chains and adding slashes | moves.stet, flatten.stet and slashes.stet |
| Learning rewrites | learning.stet, which names its stages |
| Making a pack, and reading one | packing.stet and pack.stet |
| Judging moves for `odd` | verdicts.stet for the rules, and oddities.stet for the counting |

by_hand.stet, rewrite_meaning.stet and plain_model.tests restate the rules in order to check the
code, so keep them apart from it.
