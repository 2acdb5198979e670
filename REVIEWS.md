# Reviews

## 2027-01-07, of 6f12555 (`pack --slash`)

### Bugs

**1. `--slash` makes an endless redirect, with no warning, if the destination has a `#`.**

    printf '/faq/ /faq#top\n' | forwarder pack --slash - -o p
    forwarder resolve p /faq/

- Right: `/faq#top`, with a `no slash:` line, or else a report. A browser doesn't send the `#top`, so
  `/faq/#top` asks for `/faq/` again. README.md says that a slash is withheld so that it won't send
  a visitor on twice or "round for ever", and it is for `/faq/ /faq`.
- Seen: `/faq/#top`, exit 0, and no warning. Through a small server that answered from `resolve`, an
  HTTP client gave up with "infinite loop". Packed without `--slash`, it arrived in one step.
- Likewise `/a /b#top` and `/b/ /c` send `/a` to `/b/#top`, and the client moved twice.
- NOTES.md does say that a fragment counts when paths are compared. But this list has no loop until
  the option adds one.

**2. After `--slash`, `odd` reports files that moved correctly, and expects a slash on them.**

    /shop/rope /item/rope
    /shop/saw /item/saw
    /shop/anvil /item/anvil
    /shop/guide.pdf /item/guide.pdf

- Right: `odd` prints nothing, as it does without `--slash`. All four moved alike, and the ticket
  says that a file gets no slash.
- Seen: `/shop/guide.pdf`, `/item/guide.pdf`, `expected /item/guide.pdf/`.
- With a million such moves, of which 1% are PDFs and one is misspelled, `odd` prints 1 line without
  `--slash` and 10,001 with it, which buries the mistake. Every move still resolves correctly.
- README.md allows `odd` some wrong guesses, and this follows the counting rules in NOTES.md. But
  here the option itself made the difference that's reported.

### For the owner to decide
- **Should a chain be followed through a `#`?** NOTES.md says no. So `/faq /faq#top` is packed with no
  report, and a client loops on it. `/a /b#top` and `/b /c` take a client two steps. With `--slash`
  they send `/a` to `/b/#top`, which isn't forwarded, so the visitor never gets to `/c`.
- **Is exit 0 right for a withheld slash?** `/x/ /x` is packed as listed, and loops if the new site
  sends `/x` to `/x/`. The only sign is a line on standard error, so a script won't notice. This goes
  with the open question in NOTES.md.
- **Should a renamed word be learned when it's a whole segment?** Among 200 moves like
  `/shop/d0/page10 /item/d0/page10`, four like `/shop/d0/acme /item/d0/zenith` are all odd, and `odd`
  expects the old name, as in `/item/d0/acme`. README.md allows this for "a rare renaming".
- **Does the 99% apply with `--slash`?** In a folder of `/kb/ID-TITLE.html` to `/help/TITLE` where 4%
  of titles have a dot, such as `node.js`, one rewrite explains 96% with the option, and at least 99%
  without. README.md's three exceptions don't include it.

### Tried, and nothing else found
- 37,000 random lists with odd bytes, chains, loops and conflicts, half with `--slash`, against a
  separate model: `list`, `resolve` and near misses, the exit code, the number of reports and
  withheld slashes, the unjudged count, and shuffled lines.
- Learning, on about 40 ways of moving a folder and 16 kinds of title, with and without `--slash`.
- Chains, loops, conflicts, withheld slashes and random names of a million lines each, and long or
  deep paths. None took over 8 s. A path of 30 MB resolves.
- Every flipped bit and every cut of one pack, two packs joined, `list` piped into `pack`, a pack
  replaced during `resolve`, 20 saves at once, a hard link, and full or closed output.
- The build from before `--slash`, on a million moves. It makes the same pack without the option,
  and lists a slashed pack just as this one does.

## 2027-01-07, second review, of 32c0df4 (the same code)

This looked where the review above didn't. Its two bugs are still open. In both bugs below, every
move still resolves correctly. What's wrong is the learning, and so what `odd` says.

### Bugs

**3. A renamed word isn't learned with a cut if every title in the folder has it.**

    for name in {Big,Tiny,Iron,Red,Giant,Fast,Old,New,Long,Soft}-{Anvil,Rope,Saw,Magnet,Rocket,Skates,Glue,Bomb,Kite,Seed}
    do echo "/Pages/Acme${name/-/}.aspx /pages/zenith-${name,,}"
    done | sed s/big-saw/big-sw/ | forwarder pack - -o p
    forwarder odd p

- Right: one rewrite for 99 of the moves, and `/Pages/AcmeBigSaw.aspx` reported with
  `expected /pages/zenith-big-saw`. NOTES.md promises 99% for the six shapes, with "a renamed word
  too", and this is none of README.md's three exceptions. A folder of pages that all bear the
  company's name is ordinary in a change of name.
- Seen: 100 rewrites. `odd` misses the mistake, and calls all 100 moves unjudged. With 50,000 such
  moves, each had a rewrite of its own, and `odd` found none of 20 mistakes.
- The answer is right once the folder has three more pages without the word, such as
  `/Pages/BigSaw.aspx /pages/big-saw`.

The other shapes that keep a title fail too, if the word isn't always at the same end. Then correct
moves are reported:

    /kb/1-acme-saw.html /help/zenith-saw
    /kb/2-acme-rope.html /help/zenith-rope
    /kb/3-acme-glue.html /help/zenith-glue
    /kb/4-ask-acme.html /help/ask-zenith
    /kb/5-about-acme.html /help/about-zenith
    /kb/6-why-acme.html /help/why-zenith
    /kb/7-big-acme-anvil.html /help/big-zenith-anvil
    /kb/8-new-acme-kite.html /help/new-zenith-kite

- Right: one rewrite, and nothing odd.
- Seen: four rewrites, and the last two moves are odd. With a million such moves and no mistakes,
  the commonest rewrite explains 36%, and `odd` prints 278,466 lines.

**4. If the old name is also part of other words, `odd` reports correct moves and expects nonsense.**

    /kb/1-ace-saw.html /help/zenith-saw
    /kb/2-big-ace-rope.html /help/big-zenith-rope
    /kb/3-why-ace.html /help/why-zenith
    /kb/4-rope.html /help/rope
    /kb/5-big-anvil.html /help/big-anvil
    /kb/6-iron-kite.html /help/iron-kite
    /kb/7-ace-fireplace.html /help/zenith-fireplace

- Right: one rewrite, and nothing odd. All seven have one shape and one renamed word, so the same
  promise of 99% applies.
- Seen: the last move is odd, with `expected /help/zenith-fireplzenith`.
- Take a million correct moves, of which 20% have the word `ace`. If 1.5% have `space`, `place` or
  `surface`, one rewrite explains 98.5%, and `odd` prints 15,020 lines. If 5% do, it explains 95%,
  and `odd` prints 10,004. If none do, it explains them all. Plain moves like `/old/X /new/X` suffer
  too.
- README.md does say that a replacement is made "wherever it appears". But neither "What isn't
  learned" nor the three exceptions has this case, and the renaming isn't a rare one.

**More of bug 2, which isn't only about files.** Take five moves like `/old/a /new/a` and
`/old/c/d /new/c/d`, and add the two below. `odd` should print nothing, as it does without `--slash`.
With it, both are odd:
- `/old/g/ /new/g/`, with `expected /new/g//`.
- `/old/h?page=2 /new/h?page=2`, with `expected /new/h?page=2/`.

### For the owner to decide
- **Does "a renamed word" cover a name of two words?** `acme` to `acme-group` isn't learned. On 20%
  of 3,000 titles, it leaves one rewrite with 80%, and 150 to 300 correct moves odd. Nor is
  `Acme%20Corp` to `zenith`. But `acme-corp` to `zenith` is, and so is `acme` to `blue-sky`.
- **Should a loop be reported if only the spelling hides it?** `/caf%C3%A9 /café` and the relative
  `/docs/a a` are packed with exit 0, and an HTTP client loops on each. NOTES.md says that paths are
  compared byte for byte, but README.md only warns of `#`.
- **Should a destination that starts with `#` be refused?** `/a #todo` looks like a line with a
  comment and no destination, but it's packed with exit 0, and `/b /a` then sends `/b` to `#todo` too.
- **Should `resolve` refuse an argument that isn't UTF-8?** NOTES.md says to use standard input for
  those. As an argument, a listed one gets an empty line and exit 1, just as if it hadn't moved.

### Tried, and nothing else found
- 2,500 random packs, read by a separate decoder. Each automaton was minimal, its count of states
  was right, and no two rewrites were printed alike, even with braces and quotes in the paths. On a
  third of them, the odd and unjudged moves were compared with a separate model of NOTES.md.
- Learning with the renamed word on 2% to 100% of titles, at each place, in folders of 10 to 30,000.
  Also up to 3,000 small folders of mixed shapes, whole URLs, queries, dates and escaped titles.
- Lists that are costly to learn from: a million with long queries, with UUIDs, or with a new
  rewrite every three lines. The slowest took 13 s.
- `resolve` with CR LF, blank lines, NULs, no last line end, and closed input. It drops a byte-order
  mark from the first line only, which seems harmless.
- Saving: the mode and owner are kept, and a write that fails partway leaves the old pack and no
  stray file. Also a long name, a loop of links, a link in a linked folder, and closed output.
