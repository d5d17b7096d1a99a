# Notes

## Open questions about the spec
- **What does the input look like?** The spec gives no format. The program reads one text file, with
  the letters first and the pairs after them, counted from 1. README.md describes it.
- **What if the list gives a letter two partners?** The program refuses the input and names the
  line. Dropping either pair would break "every excluded pair is still drawn".
- **Which nested set is drawn when several are as large?** The one that keeps the pair that opens
  earliest on the strand.

## Rules that must always hold
1. Every letter of my strand is drawn once, in strand order.
2. No letter has more than one partner.
3. The pairs drawn as ladders never cross, and no larger set of my pairs could be drawn that way.
4. Every pair that I listed is drawn, as a rung or as an arc, and no other pair is.
5. Untangling never changes the order of the branches around a loop.
6. If letters or lines still overlap, the picture tells me where.

## Other rules
- A pair that is listed twice, in either order, counts once.
- Any two letters may pair, even neighbors. The program doesn't check the chemistry.
