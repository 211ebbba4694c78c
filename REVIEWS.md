# Reviews

## 2027-01-06, of a797e3c
**No bug found.**

### What I tried
- 3,000 walks on a grid, about half of them turned by a drawn angle, with varied limits and starts.
  Many have exact touches. The exit code, the offending legs and the area or rough area all matched
  a separate calculation in exact fractions.
- 1,500 ordinary lots, described and fed back, and then given a wrong distance and `--rough-area`.
  Every description was accepted, and every rough area matched a separate calculation.
- About 70 odd lines and 25 odd sets of options: marks out of place, huge numbers, unusual spaces
  and line breaks, legs inside comments, and limits exactly on the gap. Nothing panicked.
- A file that's empty, cut short, in UTF-16 or behind a link; a deed twice over, and two deeds in one
  file; the program piped into itself; a full or closed output; a 30 MB comment; and 100,000 legs.

### For the owner to decide
The program does what README.md or NOTES.md says in each of these, but they could hurt a user. The
limits are `--max-gap 0.1 --max-share 1:5000`, and a comma stands for a new line.

1. **A slight overshoot near the start costs a deed its rough area.** `N 100, E 100, S 95, W 100.5,
   S 5` misses by half a foot. Leg 4 pokes through leg 1, which makes a loop of 1.25 sq ft beside a
   lot of 9,500. `--rough-area` says "No rough area". The ticket promises the line to any deed that's
   over a limit, but SPEC.md withholds the area of a boundary that crosses itself. This is the first
   open question in NOTES.md. Should a tiny loop be let through?
2. **So does a last line that's typed twice.** `N 100, E 100, S 100, W 100, W 100` has the corners of
   a plain square of 10,000 sq ft. It gets no rough area, and is told that leg 1 "crosses or touches"
   leg 4, though they only meet at the start. This is the second open question. Should a last leg
   that's left no length be dropped?
3. **A deed that has lost its last line still gets a rough area.** `E 300, N 100, W 200, N 150, W 100,
   S 250` encloses 45,000 sq ft. Without its last line, it gets 32,500, since `W 100` is now the leg
   that's run to the start. That's the ticket's rule, and the only hint is the 250 ft misclosure.
   Should the line say how far the last leg is from its call?
4. **A description's unit is only a comment.** Describe `N 100, E 100, S 100, W 100` with `--unit m`,
   and feed it back without that option. Its heading says "in m", but the report says 10000.0000 sq ft
   (0.2296 acres), with no warning. Should a heading that disagrees with `--unit` be refused?
5. **The printed corners of an accepted deed can touch.** `E 100, N 100, W 40, S 99.99996, W 20,
   N 99.99996, W 40, S 100` is accepted, but its table puts leg 5 right on leg 1. A program that's
   given those corners may refuse them.
6. **An area that ends in a half can be rounded down.** `N 17 E 100.05, S 73 E 100.001, S 17 W 100.05,
   N 73 W 100.001` encloses exactly 10005.10005 sq ft, and gets 10005.1000. Turned to N 30 E, it gets
   10005.1001. Both are within the accuracy that NOTES.md gives.
7. **A huge deed takes minutes.** The thin comb in test/large.sh, made 100,000 legs long, took 39 s
   for its report, and 3 min 53 s with `--describe`. At 10,000 legs the report took 0.6 s. I don't
   count it as a bug, since no real deed is that long.

## 2027-01-06, of 1036c00
**No bug found.** This second review looked where the one above didn't.

### What I tried
- 1,000 lots of 3 to 40 legs, each begun at another corner, walked backward, mirrored and turned.
  The verdict, perimeter, misclosure and precision never changed, and the area held to its last place.
- The same lots, described over and over until a description repeated. Each was accepted.
- 1,000 lots with a call out to a monument and straight back. Every verdict matched a separate check
  of the adjusted corners for crossings.
- 314 characters, among them all the first 256 and every kind of space, in ten places on a line, with
  `--describe`. Each description read back as itself. Also 37 ways to write or mistype a leg, and
  runs of ten million spaces, zeros or blank lines, which each took under a second.
- Input typed at a terminal, sent a byte at a time, from a named or non-blocking pipe, or ended by a
  hangup or a signal. Output to a slow non-blocking pipe, past a file size limit, or added to the
  deed's own file. About 25 odd file names and paths, and 28 odd or repeated options.

### For the owner to decide
None of these breaks SPEC.md, README.md or NOTES.md, but they could hurt a user. The limits are
`--max-gap 0.1 --max-share 1:5000`, and a comma stands for a new line.

1. **A leg that the deed retraces exactly can be accepted.** `N 100, E 50, N 20, S 20, E 50, S 100,
   W 100` runs out 20 ft and straight back, and is rejected. So it is with `W 99.99`. With `W 100.01`
   it gets corners and an area with no warning, since the adjustment opens the spike by 0.0009 ft.
   Of the 1,000 lots with such a spike, 476 were accepted. A tie line from a point of commencement
   and back passes in the same way: `N 45 E 50, N 100, E 100, S 100, W 99.99, S 45 W 50`. SPEC.md only
   asks that the adjusted boundary be simple. Should a deed whose own calls double back get a warning?
2. **The rough area depends on which corner the deed begins at.** `N 100, E 100, S 110, W 100` gets
   10,500 sq ft, and `W 100, N 100, E 100, S 110` gets 10,000. That follows from running the last leg
   to the start. So rule 11's "the same wherever I start" holds for `--north` and `--east`, and not
   for the choice of first leg. Is that what was meant?
3. **One wrong letter can put a rough area far out.** `N 20 E 300, S 70 E 200, S 20 W 300, N 70 W 200`
   encloses 60,000 sq ft. With `S 20 E 300` it gets a rough area of 81,907, with only the misclosure
   and the precision of 1:4 as hints. In the drawn lots, one swapped E or W gave from 21% to 134% of
   the true area. Should a very poor closure get a warning on that line, or no rough area?
4. **A limit that's given twice takes its last value, with no warning.** Add `--max-gap 1 --max-share
   1:100` after the limits above, as might happen with a shell alias, and `N 100, E 100, S 100, W 100.5`
   is adjusted. The report shows the limits that were used, but a description doesn't. Should a
   repeated option be refused?
5. **Describing a description changes its calls again.** With `--max-gap 0.25`, `S 12 31 54 E 129.69,
   N 77 43 34 W 108.95, N 37 8 13 E 129.74` gets a last bearing of N 37°08'06" E. Fed back with
   `--describe`, that becomes 03", and then 01". About half of the drawn lots changed in this way, and
   all settled within seven rounds. Should README.md say to describe only the original deed?
6. **A bearing with its parts run together can be read as degrees.** `N 0030 E 100`, meant as 0°30',
   is read as N 30° E, though `N 4530 E 100` would be over 90 and refused. Such a deed is unlikely to
   close, but nothing points to the line. Should degrees of more than two digits be refused?
