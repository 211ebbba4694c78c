# Reviews

## 2027-01-06, of a797e3c
**No bug found.**

### What I tried
- 3,000 walks on a grid, about half of them turned by a drawn angle, with varied limits and starts.
  Many have exact touches. The exit code, the offending legs and the area or rough area all matched
  a separate calculation in exact fractions.
- 1,500 ordinary lots, described and fed back, and then given a wrong distance and `--rough-area`.
  Every description was accepted, and every rough area matched a separate calculation.
- About 70 odd lines and 25 odd sets of options: marks out of place, huge numbers, unusual spaces
  and line breaks, legs inside comments, and limits exactly on the gap. Nothing panicked.
- A file that's empty, cut short, in UTF-16 or behind a link; a deed twice over, and two deeds in one
  file; the program piped into itself; a full or closed output; a 30 MB comment; and 100,000 legs.

### For the owner to decide
The program does what README.md or NOTES.md says in each of these, but they could hurt a user. The
limits are `--max-gap 0.1 --max-share 1:5000`, and a comma stands for a new line.

1. **A slight overshoot near the start costs a deed its rough area.** `N 100, E 100, S 95, W 100.5,
   S 5` misses by half a foot. Leg 4 pokes through leg 1, which makes a loop of 1.25 sq ft beside a
   lot of 9,500. `--rough-area` says "No rough area". The ticket promises the line to any deed that's
   over a limit, but SPEC.md withholds the area of a boundary that crosses itself. This is the first
   open question in NOTES.md. Should a tiny loop be let through?
2. **So does a last line that's typed twice.** `N 100, E 100, S 100, W 100, W 100` has the corners of
   a plain square of 10,000 sq ft. It gets no rough area, and is told that leg 1 "crosses or touches"
   leg 4, though they only meet at the start. This is the second open question. Should a last leg
   that's left no length be dropped?
3. **A deed that has lost its last line still gets a rough area.** `E 300, N 100, W 200, N 150, W 100,
   S 250` encloses 45,000 sq ft. Without its last line, it gets 32,500, since `W 100` is now the leg
   that's run to the start. That's the ticket's rule, and the only hint is the 250 ft misclosure.
   Should the line say how far the last leg is from its call?
4. **A description's unit is only a comment.** Describe `N 100, E 100, S 100, W 100` with `--unit m`,
   and feed it back without that option. Its heading says "in m", but the report says 10000.0000 sq ft
   (0.2296 acres), with no warning. Should a heading that disagrees with `--unit` be refused?
5. **The printed corners of an accepted deed can touch.** `E 100, N 100, W 40, S 99.99996, W 20,
   N 99.99996, W 40, S 100` is accepted, but its table puts leg 5 right on leg 1. A program that's
   given those corners may refuse them.
6. **An area that ends in a half can be rounded down.** `N 17 E 100.05, S 73 E 100.001, S 17 W 100.05,
   N 73 W 100.001` encloses exactly 10005.10005 sq ft, and gets 10005.1000. Turned to N 30 E, it gets
   10005.1001. Both are within the accuracy that NOTES.md gives.
7. **A huge deed takes minutes.** The thin comb in test/large.sh, made 100,000 legs long, took 39 s
   for its report, and 3 min 53 s with `--describe`. At 10,000 legs the report took 0.6 s. I don't
   count it as a bug, since no real deed is that long.
