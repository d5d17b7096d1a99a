# Notes

## Open questions about the spec
None.

## Rules that must always hold
1. Every letter of my strand is drawn once, in strand order.
2. No letter has more than one partner.
3. The pairs drawn as ladders never cross, and no larger set of my pairs could be drawn that way.
4. Every pair that I listed is drawn, as a rung or as an arc, and no other pair is.
5. Untangling never changes the order of the branches around a loop.
6. If letters, the backbone or rungs still overlap, the picture tells me where.
7. Unless I ask for any letters, nothing but A, C, G, U, T and N is ever drawn as a letter of my strand.
8. In a picture with no overlap, I can see every interlocked pair's arc, however the strand is numbered.
9. Whatever is written as text reads back as the same letters and the same pairs, given the same choice
   of `--any-letters`.
10. The same title, letters and pairs give the same picture, whichever form they came in.
11. The round brackets that are written are exactly the pairs drawn as ladders.
12. Renumbering a strand moves no letter, rung or arc.
13. A letter has the same number everywhere in the picture and in the report of overlaps.
14. A CT file that marks a break is never drawn or written as one strand.
15. No number or end mark ever covers a letter.

## Other rules
- The input is one text: letters with marks or listed pairs after them, BPSEQ, or CT. Its form is told
  from the text alone. README.md describes each form, and how it's written.
- In every form, a line may end with LF, CR LF or CR. A title takes the rest of its line, even a `#`,
  after a `>` or after a CT heading's count. BPSEQ and CT have no `>` line.
- A lone `>` is no title, so it has no row in the picture and isn't written. It's still the one `>` line
  that's allowed, and has to come before the letters.
- An energy is only a number in round brackets, so a bare `-1.20` or a `[-1.20]` is refused. The message
  says so if the line after the letters has a mark for each, one of them from `.([{<`, and then just that
  number. The brackets needn't match.
- `--start N`, from 1 to 999999999, is the first letter's number in the picture, the report of overlaps,
  listed pairs and the messages about them. Later numbers may pass 999999999. Marks, rows and the
  messages about them count from 1. The frame and the caption's rows change to fit longer numbers.
- The line after the letters is the marks if, without its energy, it has no digit and at least one of
  `.([{<`. That's so even if it begins with a letter or a `>`.
- Marks are refused for an unknown mark, then for a wrong count, then for the leftmost unmatched bracket.
- Lines such as `Filename` are skipped only before BPSEQ rows. With `--any-letters`, a strand may still
  begin with those words.
- A CT heading that looks like a row, such as `9 A 5`, is still a heading, since row 1 follows it. The
  fields that CT ignores needn't be numbers. A structure has at least one letter.
- Each BPSEQ or CT structure in turn is refused for a malformed row or a stray letter, then for a wrong
  count, which names the heading's line, then for a partner that's out of range or the letter itself.
  Failing those in the whole file, the first row whose partner doesn't name it back is refused.
- Failing every other mistake in the file, the first CT row that marks a break is refused. The message
  gives its line and the position before the break, which is the earlier break if the row marks two. Any
  spelling of zero, such as `00`, marks one.
- A mistake in any structure refuses the file, whichever is picked. Failing that, `--pick` above the count
  exits with 1.
- Written brackets take their kinds in order. Each takes a largest nested set of the pairs that are
  left, with the same tie as the ladders. If 30 kinds aren't enough, nothing is written.
- A pair that is listed twice, in either order, counts once.
- If the list gives a letter two partners, the input is refused, and the message names the line.
- If several nested sets are as large, the one that keeps the pair that opens earliest is drawn.
- An overlap is where letters, the backbone or rungs touch and aren't joined. A letter's outline is
  part of it. Arcs and labels aren't overlaps.
- Any two letters may pair, even neighbors. The program doesn't check the chemistry.
- A letter is shown as it was written, in either case.
- The message for a stray letter gives its line, and the first such letter. A line that also holds
  something other than letters is refused for that instead. A stray letter is reported ahead of any
  mistake on a later line.
- The strand runs clockwise, and its ends lie on an open circle that has no tint.
- A drawing with no overlap isn't untangled. Untangling is dropped if it doesn't leave fewer letters
  in overlaps. It needn't be faster than README.md says.
- A stem of one pair has a short neck, so its letters lie just off the circles beside it.
- In a picture with no overlap, at least 12 pixels of each arc show outside every letter and its
  ring. An arc that would show less bows wider, to the same side, and may cross more. No letter or
  other arc moves for it. Those 12 pixels also lie outside all the numbers and end marks, with their white
  edges, but not their ticks. A label has no room where it would leave less, given the labels before it:
  5′, then 3′, then the numbers in order. In a picture with an overlap, no arc is widened or given way to.
- The first letter, the last, and each whose number is a multiple of ten are numbered. A number that has
  no room moves up to three letters along, and changes to match. If there's no room there either, it's
  left out. A number may move only to a letter that comes after the number before it. If it lands on a
  letter that's due a number, it serves for both.
- 5′ and 3′ are always shown, inside the frame, and each points at its own end. One that has no room nearby
  stays beside its end, even on the backbone or a rung, unless it would cover a letter with its outline or
  the other mark, or hide an arc. Then it goes to the nearest room farther out, on a tick that may cross
  letters and lines. A number's white edge may graze a letter's outline.
- Pointing at a letter shows its number and its partner.
- The caption names the first 40 interlocked pairs, and has at most 12 rows of overlaps. The rest are
  still drawn or marked, and standard error lists every overlap.
- `-o` refuses to replace the input file, whether that was named or redirected with `<`. It needn't
  know where a pipe's text came from, so `cat strand.txt | rnadraw -o strand.txt` does replace it.
  Standard input that's partly read already, or is opened with `<>`, counts as a pipe.
