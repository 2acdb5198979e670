# Notes

## Rules that must always hold
1. Every listed path leads in one step to exactly its final destination. In a new pack, neither a
   destination nor its page is one of the list's old paths, with or without `--slash`.
2. A path that wasn't listed is never redirected, even if a rewrite would fit it, and `--slash`
   never changes an old path.
3. Loops and paths with two destinations are reported and left out, and no path is left out without
   a report.
4. The automaton is minimal: no two of its states lead to the same endings with the same rewrites.
5. No pack, old or new, is ever misread. A damaged one is refused, and never crashes the command. A
   program that only knows format 1 answers a new pack correctly or refuses it.
6. Packing never costs me my list of moves, or leaves me with half a pack. When `pack` refuses,
   whatever was at `--out` is left exactly as it was.
7. No pack is saved from a list that has a bad line or no moves, or whose last line has no line end,
   whatever that line holds. Blank lines and comments aren't moves.
8. Every move in a pack is exactly one of usual, odd and unjudged, and the count of unjudged moves
   is the number that `odd --unjudged` prints.

## Other rules
These are the ones that neither SPEC.md nor README.md gives.

### Lists
- A path is any run of bytes with no space or control character, so a whole URL will do. A line is
  bad unless it's two paths, blank or a comment.
- A line ends with LF or CR LF. A CR anywhere else makes the line bad, even in a comment.
- A byte-order mark is dropped from the start of any line, so lists can be joined. A path can't
  start with one.
- A repeated line is harmless. A path that moves to itself is a loop.
- A path with two destinations is left out even if both end at one place. So is a path that leads
  into a loop, or to a path with two destinations.
- A list whose moves are all left out is still reported and packed.

### Saving
- If the report can't be written, as to a full disk or a closed pipe, `pack` says so and saves
  nothing.
- `pack` follows a link at `--out`, and refuses a device, a pipe or a socket before it reads the
  list. /dev/stdout, /dev/stderr, /dev/stdin and /dev/fd/N count as devices, even if the shell has
  sent them to an ordinary file.
- A dry run is any `--out` that leads to /dev/null. It has the usual report, counts and exit code.
- The `no slash:` lines come before the counts. If both the destination and its page would be old
  paths, the line names the whole destination.

### Learning
- A title of one word doesn't count toward the 3 pages that have to show a split or a `%20`.
- A cut is only learned where more pages agree on it than on a rewrite that has none.

### Judging
- A rewrite is a *pattern* in a folder if at least 3 moves there use it, and no other is used 50
  times as often. A folder includes its subfolders, and the site's top is a folder too.
- A move is judged in its own folder, and then in each one above, until one settles it. It's usual
  if its rewrite is a pattern there. It's odd if most moves there follow patterns, and its rewrite
  is either outnumbered 50 to 1 there or used by fewer than 3 moves in the pack.
- A folder of at least 50 moves, of which no more than half follow patterns there, settles all that
  are still unsettled. Those whose rewrite isn't a pattern there are unjudged. So is a move that no
  folder settles.
- `odd` gives an expected destination only if one rewrite has over half of that folder's moves, and
  more than any one subfolder holds, and it fits the path.
- A move that would be odd is usual if that folder's commonest rewrite gives its destination too, or
  that of the nearest folder to have a pattern does. In a tie, the commonest is the one that
  `rewrites` prints first.
- It's also usual if such a rewrite gives its destination when each renamed word is replaced only
  where no ASCII letter touches it, after any split at capitals. A renamed word is a replaced text
  with no punctuation at either end. An odd move is expected to go by whichever of the two readings
  is more like its destination.
- A pack doesn't record `--slash`. A folder *has slashes* if its commonest rewrite puts one where
  the option would, or if more of its unsettled pages have had one put than there are pages that
  lack one.
- Only such a folder is judged as `--slash` would have it. There `{-1}` may also stand for a name
  with its final slash or query.
- A page that lacks its slash isn't usual for sharing a pattern's rewrite, if most pages beside it
  have one, and those that lack it are fewer than 3 or outnumbered 50 to 1.
- `odd` and `odd --unjudged` exit with 0, whatever they find.
