# Notes

## Open questions
- **Is a path with two destinations left out even if both end at one place?** Given `/a /b`, `/b /c`
  and `/a /c`, the path `/a` is reported and left out, since the spec makes no exception. Deleting
  either of its lines mends it.
- **What about a path whose chain runs into a loop, or into a path with two destinations?** It has
  no one final destination, so it's reported and left out too.

## Rules that must always hold
1. Every listed path leads in one step to exactly its final destination.
2. A path that wasn't listed is never redirected, even if a rewrite would fit it.
3. Loops and paths with two destinations are reported and left out, and no path is left out without
   a report.
4. The automaton is minimal: no two of its states lead to the same endings with the same rewrites.
5. A damaged pack is refused. It never crashes the command or sends a visitor to the wrong page.
6. Packing never costs me my list of moves, or leaves me with half a pack.
