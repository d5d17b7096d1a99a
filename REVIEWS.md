# Reviews

## 2027-01-09, at 89f2f29, a second look

**No bug found.** This review looked where the one below didn't, and its five gaps still stand.

### What was tried
- `--max-growth`, from 1 to the largest integer, and `--no-untangle`: 6,000 generated strands at eight
  settings each. None crashed or took over 3 s, and none kept an overlap at 100 or more.
- 21 regular shapes, such as spirals, combs, stars, trees, one long stem and one huge loop, at about
  300, 3,000 and 30,000 letters. Also 1,000 strands of 3,000 letters that repeat a random motif.
- 1,500 pictures measured in Chromium, with its own text widths. No number covered a letter or another
  number, and nothing left the frame. Of 14 long or odd titles, only 40 copies of `Ǆ` were cut off.
- 40,000 more strands, searched for covered letters, lost numbers and wholly hidden arcs. Those were
  found only in pictures that report an overlap, and never with the default options.
- About 380 control, space and other characters, at each place in a title. Each SVG was well-formed XML,
  and came back the same through CT and brackets. Marks that end in `(inf)` or `(nan)` stay marks.
- CT and BPSEQ cut short at every byte. Each was refused, or was a whole structure in itself. BPSEQ has
  no count, so it can lose an unpaired tail unnoticed.
- Terminals, named pipes, slow and closed streams, folders, odd file names, an input that's replaced
  during a run, and Ctrl-C. An old output survives a refusal or a Ctrl-C, and keeps its permissions.

### For the owner to decide
README.md or NOTES.md names both of these gaps.

1. **A long chain of bulges takes minutes, and prints nothing meanwhile.** For 30,000 letters, README.md
   gives a few seconds, or half a minute with 2,000 loops in a chain. This strand has 10,000, and took
   4 min 48 s. With stems of three pairs it took 54 s. No natural fold is likely to look like this.

       python3 -c "print('A' * 30000); print('(.' * 10000 + ')' * 10000)" | rnadraw -o chain.svg

2. **In a picture with an overlap, an arc can be wholly hidden.** With `--no-untangle`, none of the arc
   5–23 of this strand shows. Both its letters are in the reported overlap, and the caption gives the pair.

       GGCAUAUAUUAGGAGGUACCUUAAUCGGGUUAAAACCCUUAUCGUUACUCGGAU
       [((([[{)))((<(((BAAC)]](}{>]{)b[[)a<](ac[})}])(])>()))

Two blemishes aren't named anywhere:
- A higher `--max-growth` can leave more overlap, as it did for 26 of the 6,000 strands, each time going
  from 2 to 3. One of 1,922 letters had no overlap at 2, and 59 letters in overlaps at 3.
- In a tangle, the mark 5′ or 3′ can be written on top of a letter. With `--no-untangle`, 3′ covers
  letter 33 of this strand, which is in the reported overlap.

      AACUGUCACGGUUCUGGUAAUGCAGGAAUUGCCAGACACGCA
      ....((...).(.....(..(((...))).((...)))))..

## 2027-01-09, at 0fb895e, after `--start`

**No bug found.**

### What was tried
- 30,000 generated strands of up to 250 letters, at starts from 1 to 999999999, with and without
  untangling. A separate checker read each SVG for its pairs, its numbers and what pointing shows, and
  looked for unreported overlaps and hidden arcs. A fifth of them were also taken through each text
  form, and compared with the same strand from a start of 1.
- About 110 odd inputs and options: energies and pairs that resemble marks, titles that resemble rows
  or hold control characters, the same content twice, and malformed or renumbered rows.
- `-o` through links, redirects and other descriptors, a full disk, and the program piped into itself.
- Size. Plausible folds took 3 to 5 s at 30,000 letters, and 36 s at 100,000. Random nesting, with many
  more loops, took about 20 s at 30,000. A CT file of a million rows was converted in 0.6 s.
- A search of 350,000 small strands for a number that hides an arc, with the worst viewed in a browser.

### For the owner to decide
README.md or NOTES.md names each of these gaps. Each was tried, and exits with 0 and no warning.

1. **Written rows ignore `--start`,** though the ticket asks for every written position in your
   numbering. This is the open question in NOTES.md. `GGGAAACCC` and `1397-1405`, with
   `--start 1397 --to bpseq`, begins `1 G 9`, and 1397 is nowhere in the file. `--to ct` keeps it in the
   sixth field, but that field is never read: the file is drawn from 1, and a second `--to ct` replaces
   1397 with 1, unless `--start` is given again.
2. **A number can hide nearly all of an arc,** in a picture with no overlap. Rule 8 says that you can see
   every arc. With `--start 1391`, "1400" is written across the arc 1399–1402 of this strand, and leaves
   two stubs of about 3 pixels in all. The rings and the caption still give the pair. The search found
   no arc that was wholly hidden.

       AAAAAAAAAAAAAAAAAAAAAAAAAAAAAAAA
       (.[)(.].[)(]().[{)...]().}......

3. **The input can be lost if it doesn't come as a plain file.** `cat s.txt | rnadraw -o s.txt` replaces
   the strand with its picture. So do `rnadraw -o s.txt <> s.txt`, and `< s.txt` once a line has been read.
4. **Two strands in a CT file are joined.** If row 2 is `2 G 1 0 3 2` and row 3 is `3 C 0 4 2 1`, the
   zeros mark a break. `--to ct` writes `2 G 1 3 3 2` and `3 C 2 4 2 3`, so the break is lost.
5. **A line of nothing but A, C, G, U, T and N becomes part of the strand.** The name `cat`, without its
   `>`, above `GGGAAACCC` and `1-9 2-8 3-7`, gives 12 letters, and pairs the wrong ones. The marks `AAaa`
   under `GGCC` give 8 letters and no pairs.

One blemish isn't named anywhere: in 16 places among the 30,000 pictures, a number's tick crossed the
backbone or a rung. Those that were looked at had numbers of nine or ten digits, and were still right.
