# Notes

## Rules that must always hold
1. Every listed path leads in one step to exactly its final destination.
2. A path that wasn't listed is never redirected, even if a rewrite would fit it.
3. Loops and paths with two destinations are reported and left out, and no path is left out without
   a report.
4. The automaton is minimal: no two of its states lead to the same endings with the same rewrites.
5. A damaged pack is refused. It never crashes the command or sends a visitor to the wrong page.
6. Packing never costs me my list of moves, or leaves me with half a pack.
7. No pack is saved from a list that has no moves, or whose last line has no line end.
8. When `pack` refuses, whatever was at `--out` is left exactly as it was.
9. Every move in a pack is exactly one of usual, odd and unjudged, and the count of unjudged moves
   is the number that `odd --unjudged` prints.
10. No pack, old or new, is ever misread. The program from before format 2 answers a new pack
    correctly or refuses it.
11. In a new pack, neither a destination nor its *page*, which is all that comes before its first
    `#`, is one of the list's old paths, with or without `--slash`.
12. `--slash` never changes an old path.

## Other rules
- A path is any run of bytes with no space or control character, so a whole URL will do. Paths are
  compared byte for byte: case, a final slash, a query, a fragment, a host and percent escapes all
  count, both in chains and in lookups.
- A destination that's an old path as written is followed. Otherwise, if its page is an old path,
  the move goes wherever that page finally goes. It keeps its `#` part, even a bare `#`, unless that
  place has its own or would then be an old path.
- A destination that starts with `#` has no page, so its line is bad.
- Blank lines and lines that start with `#` are skipped. A line ends with LF or CR LF. A CR
  anywhere else is refused, even in a comment.
- A byte-order mark is dropped from the start of any line, so lists can be joined. A path can't
  start with one.
- Any other line that isn't two paths stops `pack`, and nothing is saved.
- A list with no moves is refused, even if it has blank lines or comments. One whose moves are all
  left out is reported and packed.
- The last line needs a line end too, even if it holds only a comment, blanks or a byte-order mark.
- If a list has several faults, the message is for its first bad line, or else the missing line end.
- A repeated line is harmless. A path that moves to itself is a loop.
- A path with two destinations is left out even if both end at one place. So is a path that leads
  into a loop, or to a path with two destinations.
- `pack --slash` follows chains first, and then ends each destination's address, which is all that
  comes before its first `?` or `#`, with a slash. It skips an address that ends in a slash, has a
  `.` after its last slash, starts with `//` or doesn't start with `/`.
- A slash is withheld if the destination or its page would then be one of the list's old paths, even
  one that's left out. `pack` names each such move on standard error, before the counts. If both
  would be old paths, it gives the whole destination as the reason.
- `--slash` changes neither the report, nor which paths are packed, nor the exit code.
- `pack` prints its report before it saves. If the report can't be written, as to a full disk or a
  closed pipe, it says so and saves nothing.
- `pack` only replaces an empty ordinary file or another pack. It follows a link at `--out`, and
  refuses a device, a pipe or a socket before it reads the list.
- /dev/stdout, /dev/stderr, /dev/stdin and /dev/fd/N count as devices, even if the shell has sent
  them to an ordinary file.
- An `--out` that leads to /dev/null, by any name, is a dry run, with the usual report, counts and
  exit code.
- The same moves give the same pack, in whatever order they're listed.
- A path that isn't UTF-8 can only be looked up through standard input.
- A word that's changed on at least 3 pages may count as a renaming, and become part of the usual
  rewrite.
- Moves that cut a segment into an id and a title, join an id to a title, turn `%20` into `-` or
  `_`, or split a name at its capitals are learned, with lower case and a renamed word too, even one
  that every title has. If a folder's moves all have one such shape, one rewrite explains at least
  99% of them, except in the kinds of folder that README.md gives.
- Such a shape has to show on at least 3 pages. A title of one word doesn't show a split or a `%20`.
- A cut is only learned where more pages agree on it than on a rewrite that has none.
- A pack is saved in format 1 unless a rewrite has a cut, or fixed text that looks like `{3}` or
  `{-1}`. Then it's in format 2. Both open, and `pack` replaces either.
- `rewrites` never prints two rewrites of a new pack alike. It prints an old pack as it always did.
- Packs are taken to be the owner's own, so there are no limits against forged ones.
- A rewrite is a *pattern* in a folder if at least 3 moves there use it, and no other is used 50
  times as often. A folder includes its subfolders, and the site's top is a folder too.
- A move is judged in its own folder, and then in each one above, until one settles it. It's usual
  if its rewrite is a pattern there. It's odd if most moves there follow patterns, and its rewrite
  is either outnumbered 50 to 1 there or used by fewer than 3 moves in the pack.
- A folder of at least 50 moves, of which no more than half follow patterns there, settles all that
  are still unsettled. Those whose rewrite isn't a pattern there are unjudged. So is a move that no
  folder settles.
- `odd` gives an expected destination only if one rewrite has over half of that folder's moves, and
  more than any one subfolder holds, and it fits the path.
- A move that would be odd is usual if that folder's commonest rewrite gives its destination too, or
  that of the nearest folder to have a pattern does. In a tie, the commonest is the one that
  `rewrites` prints first.
- It's also usual if such a rewrite gives its destination when each renamed word is replaced only
  where no ASCII letter touches it, after any split at capitals. A renamed word is a replaced text
  with no punctuation at either end. An odd move is expected to go by whichever of the two readings
  is more like its destination.
- A pack doesn't record `--slash`. A folder *has slashes* if its commonest rewrite puts one where
  the option would, or if more of its unsettled pages have had one put than there are pages that
  lack one.
- In such a folder, the commonest rewrite's slash is put, left off or withheld as `--slash` would
  have it, both to judge a move and for the expected destination. There `{-1}` may also stand for a
  name with its final slash or query.
- A page that lacks its slash isn't usual for sharing a pattern's rewrite, if most pages beside it
  have one, and those that lack it are fewer than 3 or outnumbered 50 to 1.
- `odd` counts the unjudged moves on standard error, if there are any. `odd --unjudged` prints just
  those, as `list` would. Both exit with 0.
- An odd or unjudged move is still packed, and goes where the list says.
