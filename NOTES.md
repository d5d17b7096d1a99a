# Notes

## Rules that must always hold
1. Every letter of my strand is drawn once, in strand order.
2. No letter has more than one partner.
3. The pairs drawn as ladders never cross, and no larger set of my pairs could be drawn that way.
4. Every pair that I listed is drawn, as a rung or as an arc, and no other pair is.
5. Untangling never changes the order of the branches around a loop.
6. If letters, the backbone or rungs still overlap, the picture tells me where.
7. Unless I ask for any letters, nothing but A, C, G, U, T and N is ever drawn as a letter of my strand.
8. In a picture with no overlap, I can see every interlocked pair's arc, however the strand is numbered.
9. Whatever is written as text reads back as the same letters and the same pairs, given the same choice
   of `--any-letters`.
10. The same title, letters and pairs give the same picture, whichever form they came in.
11. The round brackets that are written are exactly the pairs drawn as ladders.
12. Renumbering a strand moves no letter, rung or arc.
13. A letter has the same number everywhere in the picture and in the report of overlaps.
14. A CT file that marks a break is never drawn or written as one strand.
15. No number or end label ever covers a letter.

## Other rules
SPEC.md and README.md give the rest.

### Reading
- A line may end with LF, CR LF or CR.
- A title takes the rest of its line, even a `#`. There can be one `>` line, even if it's a lone `>`, and
  it comes before the letters. BPSEQ and CT have none.
- The line after the letters may be the marks even if it begins with a letter or a `>`.
- An energy that's bare, as in `-1.20`, or in square brackets is refused. The message asks for round
  brackets if the line after the letters has a mark for each, one of them from `.([{<`, and then just that
  number. The marks needn't match.
- A pair that's listed twice, in either order, counts once. One that gives a letter a second partner is
  refused.
- Lines such as `Filename` are skipped only before BPSEQ rows. With `--any-letters`, a strand may begin
  with those words.
- A CT heading that looks like a row, such as `9 A 5`, is still a heading, since row 1 follows it. The
  fields that CT ignores needn't be numbers, and any spelling of zero, such as `00`, marks a break.
- A structure has at least one letter. A mistake in any structure refuses the file, whichever is picked.
- Only the first mistake is reported, with its line. A `--pick` that's too high comes after them all.
  - With listed pairs or dot-bracket, the lines down to the marks come first, in turn. A line of letters
    is refused for something that isn't a letter, and then for its first stray letter. Marks are refused
    for an unknown mark, then for a wrong count, then for the leftmost unmatched bracket. Next comes a
    `>` line anywhere below, and then the listed pairs in turn.
  - In BPSEQ and CT, each structure in turn is refused for a malformed row or a stray letter, then for a
    wrong count, on the heading's line, then for a partner that's out of range or the letter itself. Next
    comes the file's first row whose partner doesn't name it back, and then the first that marks a break.
    That message gives the position before the break, which is the earlier one if the row marks two.

### Drawing
- A letter is shown as it was written, in either case.
- A stem of one pair has a short neck, so its letters lie just off the circles beside it.
- An overlap is where letters, the backbone or rungs touch and aren't joined. A letter's outline is
  part of it. Arcs and labels aren't overlaps. A drawing with no overlap isn't untangled.
- An arc that's widened bows to the same side as before, and may cross more. No letter or other arc moves
  for it. Ticks don't count as hiding an arc. In a picture with an overlap, no arc is widened or given
  way to.
- Labels are placed in order: 5′, 3′, and then the numbers. One has no room where, with those before it,
  it would leave less than 12 pixels of an arc.
- A number that has no room moves up to three letters along, and changes to match. If there's no room
  there either, it's left out. It may move only to a letter that comes after the number before it. If it
  lands on a letter that's due a number, it serves for both.
- An end label that has no room nearby stays beside its end, even on the backbone or a rung, unless it
  would cover a letter with its outline or the other end label, or hide an arc. Then it goes to the
  nearest room farther out, on a tick that may cross letters and lines.
- With `--start`, numbers may pass 999999999. The frame and the caption's rows change to fit them.
- The caption names the first 40 interlocked pairs, and has at most 12 rows of overlaps. The rest are
  still drawn or shown in red, and standard error lists every overlap.

### Writing
- Each kind of written bracket settles a tie as the rungs do.
- When `-o` checks for the input file, standard input that's partly read already, or is opened with `<>`,
  counts as a pipe.
