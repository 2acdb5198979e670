# Reviews

## 2027-01-07, of 6f12555 (`pack --slash`)

### Bugs

**1. `--slash` makes an endless redirect, with no warning, if the destination has a `#`.**

    printf '/faq/ /faq#top\n' | forwarder pack --slash - -o p
    forwarder resolve p /faq/

- Right: `/faq#top`, with a `no slash:` line, or else a report. A browser doesn't send the `#top`, so
  `/faq/#top` asks for `/faq/` again. README.md says that a slash is withheld so that it won't send
  a visitor on twice or "round for ever", and it is for `/faq/ /faq`.
- Seen: `/faq/#top`, exit 0, and no warning. Through a small server that answered from `resolve`, an
  HTTP client gave up with "infinite loop". Packed without `--slash`, it arrived in one step.
- Likewise `/a /b#top` and `/b/ /c` send `/a` to `/b/#top`, and the client moved twice.
- NOTES.md does say that a fragment counts when paths are compared. But this list has no loop until
  the option adds one.

**2. After `--slash`, `odd` reports files that moved correctly, and expects a slash on them.**

    /shop/rope /item/rope
    /shop/saw /item/saw
    /shop/anvil /item/anvil
    /shop/guide.pdf /item/guide.pdf

- Right: `odd` prints nothing, as it does without `--slash`. All four moved alike, and the ticket
  says that a file gets no slash.
- Seen: `/shop/guide.pdf`, `/item/guide.pdf`, `expected /item/guide.pdf/`.
- With a million such moves, of which 1% are PDFs and one is misspelled, `odd` prints 1 line without
  `--slash` and 10,001 with it, which buries the mistake. Every move still resolves correctly.
- README.md allows `odd` some wrong guesses, and this follows the counting rules in NOTES.md. But
  here the option itself made the difference that's reported.

### For the owner to decide
- **Should a chain be followed through a `#`?** NOTES.md says no. So `/faq /faq#top` is packed with no
  report, and a client loops on it. `/a /b#top` and `/b /c` take a client two steps. With `--slash`
  they send `/a` to `/b/#top`, which isn't forwarded, so the visitor never gets to `/c`.
- **Is exit 0 right for a withheld slash?** `/x/ /x` is packed as listed, and loops if the new site
  sends `/x` to `/x/`. The only sign is a line on standard error, so a script won't notice. This goes
  with the open question in NOTES.md.
- **Should a renamed word be learned when it's a whole segment?** Among 200 moves like
  `/shop/d0/page10 /item/d0/page10`, four like `/shop/d0/acme /item/d0/zenith` are all odd, and `odd`
  expects the old name, as in `/item/d0/acme`. README.md allows this for "a rare renaming".
- **Does the 99% apply with `--slash`?** In a folder of `/kb/ID-TITLE.html` to `/help/TITLE` where 4%
  of titles have a dot, such as `node.js`, one rewrite explains 96% with the option, and at least 99%
  without. README.md's three exceptions don't include it.

### Tried, and nothing else found
- 37,000 random lists with odd bytes, chains, loops and conflicts, half with `--slash`, against a
  separate model: `list`, `resolve` and near misses, the exit code, the number of reports and
  withheld slashes, the unjudged count, and shuffled lines.
- Learning, on about 40 ways of moving a folder and 16 kinds of title, with and without `--slash`.
- Chains, loops, conflicts, withheld slashes and random names of a million lines each, and long or
  deep paths. None took over 8 s. A path of 30 MB resolves.
- Every flipped bit and every cut of one pack, two packs joined, `list` piped into `pack`, a pack
  replaced during `resolve`, 20 saves at once, a hard link, and full or closed output.
- The build from before `--slash`, on a million moves. It makes the same pack without the option,
  and lists a slashed pack just as this one does.
