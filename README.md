# traverse

This command turns a deed's bearings and distances into the parcel's corners and area. It's for land
surveyors. Each straight side of the boundary is a *leg*, and the bearing and distance that the deed
gives for it are its *call*.

Old measurements seldom lead exactly back to the start. The gap between the last point and the first
is the *misclosure*. The program reports it, and closes it by the *compass rule*, which spreads the
correction over the legs in proportion to their lengths. It only does so if the gap meets both of
your limits, and the adjusted boundary is *simple*, which means that it never crosses or touches
itself.

## Running it
```sh
stet build
cat > tmp/lot.txt <<'END'
# Lot 7
N 12°30'00" E  310.25   # to an iron pin
S 78 15 30 E   205.10
S 10-05 W      297.75
N 81 35 W      218.15
END
tmp/main tmp/lot.txt --max-gap 0.25 --max-share 1:5000 --north 5000 --east 2000
```
```text
Legs        4
Perimeter   1031.2500 ft
Misclosure  0.0681 ft (north -0.0621, east 0.0280)
Precision   1:15136
Limits      0.25 ft and 1:5000

Adjusted by the compass rule.

Leg    Deed bearing   Deed distance  Corner north  Corner east
Start                                   5000.0000    2000.0000
1      N 12°30'00" E       310.2500     5302.9145    2067.1420
2      S 78°15'30" E       205.1000     5261.1891    2267.9447
3      S 10°05'00" W       297.7500     4968.0561    2215.8064
4      N 81°35'00" W       218.1500     5000.0000    2000.0000

Area  64276.5396 sq ft (1.4756 acres)
```

Both limits are required. `--max-gap` is the largest gap that you allow as a distance, and
`--max-share` is the largest as a share of the perimeter. The report's *precision* is the strictest
such share that the deed meets.

The start is at 0, 0 unless you give `--north` and `--east`. Distances are in feet, or in meters with
`--unit m`. With no file, or with `-`, the deed is read from standard input.

| Exit code | Meaning |
|-|-|
| 0 | Adjusted. The corners and the area are printed, or with `--describe`, the description. |
| 1 | The gap is over a limit, even if a rough area is given. |
| 2 | The deed or an option can't be read. |
| 3 | The adjusted boundary would cross or touch itself. The offending legs are named. |
| 4 | The report or the description couldn't be written. |
| 5 | With `--describe`, no rounded calls meet the limits and stay simple. Nothing is printed but that error. |

## Writing a deed
Each line has a bearing, a space and a distance, and `#` starts a comment. A bearing is N or S, an
angle of up to 90 degrees, and E or W. Minutes and seconds are optional, and only seconds can have
a fraction. Degrees, minutes and whole seconds each have at most two digits, so write 0°30' as
`0 30`, and not `0030`. A due bearing can be just `N`, `East` and so on. Save the deed as UTF-8,
with LF or CR LF line endings.

Neighboring legs with exactly opposite bearings count as overlapping. The last and first legs are
neighbors, so leave out any tie line that runs to the starting point and back.

A deed needs at least 3 legs. Numbers can have 9 decimal places, and the perimeter and the start's
coordinates can be up to a billion. Every pair of legs is compared, so 10,000 legs take under a
second, and 100,000 about half a minute. `--describe` compares them again for each rounding that it
tries, so it takes up to six times as long. A deed that's over your limits only has its legs
compared with `--rough-area`.

## Getting a new description
Add `--describe`, and an accepted deed gets its adjusted bearings and distances in place of the
report. A refused deed gets what it would without the option. For the deed above:

```text
# Adjusted by the compass rule, in ft, from north 5000.0000, east 2000.0000
N 12°29'52" E 310.27 # to an iron pin
S 78°15'41" E 205.09
S 10°05'08" W 297.73
N 81°34'49" W 218.16
# Misclosure  0.0080 ft (north 0.0075, east -0.0030)
# Precision   1:128114
# Area  64276.5254 sq ft (1.4756 acres)
```

Each call is rounded by itself, to whole seconds and to two places in feet or three in meters, and
keeps the comment from its leg's line. Rounding opens the boundary again, so the rounded calls are
judged as a deed of their own, with the same options. If they wouldn't be accepted, the seconds and
the distances get the fewest extra places that work, up to four. The last three lines are the
figures for these calls, and not for the old ones.

Keep the heading with the calls. If you feed them back in another unit, whether you gave it or it's
the default, the heading is refused as a bad line, and you're told which `--unit` would match.
**An indented heading's unit isn't checked,** so paste a description with no indent.

## Getting a rough area
Add `--rough-area`, and the report of a deed that's over either limit ends with an unadjusted area.
It still exits with 1, and gets no corners or description. Any other deed gets what it would without
the option. For the deed above, with 297.75 mistyped as 279.75:

```text
Not adjusted: the misclosure is too large, so there are no corners.
  The gap of 17.9438178 ft is over the limit of 0.25 ft.
  The gap is more than 1:5000 of the perimeter.

Rough area  62319.5551 sq ft (1.4307 acres), unadjusted, with leg 4 run to the start
```

**A rough area can be far out.** It depends on which leg is last: `N 100, E 100, S 110, W 100` gets
10,500 sq ft, and `W 100, N 100, E 100, S 110` gets 10,000. A wrong or missing call can put it far
from the true area, with only the misclosure to warn you.

The corners are taken just as the calls give them, and the last leg is run straight to the start,
whatever its own call says. If that boundary would cross or touch itself, you get its offending legs
and no area. That includes a last leg that already begins on the start, since it's left no length.

```text
No rough area: with leg 4 run to the start, the unadjusted boundary would cross or touch itself.
  Leg 2 (N 90°00'00" E 100 ft) crosses or touches leg 4.
  Leg 4 (run to the start) crosses or touches leg 2.
```

## What's proved
`stet prove` proves these for every run that finishes. They rely on the jobs in the next section.

- **Reading.** Each line that isn't blank or a comment gives one leg, in order, or else the deed is
  refused by its first bad line. A deed with an unindented heading for the other unit is never read.
- **Limits.** A deed is refused for its gap exactly when that gap, unrounded, misses either limit,
  allowing 10^-25 for each leg. It then gets no corners or description, and never exits with 0.
  The precision is the strictest share limit that the deed meets.
- **Corners.** The adjusted boundary starts and ends exactly on the starting point, and each corner
  is where the compass rule puts it, to a billionth.
- **Touches.** A deed within its limits is accepted exactly when no two legs touch, as
  [NOTES.md](NOTES.md#when-legs-touch) defines that. Otherwise just the legs that touch are listed.
  Keeping corners to a billionth never hides a touch.
- **Area.** It comes from the shoelace formula over the corners of a simple boundary. A rough area
  is only given for a deed that's over a limit, from the corners that its own calls lead to.
- **Descriptions.** Only an accepted deed gets one. It has a call for each leg, in order, with that
  leg's comment, quadrant and rounded distance. It uses the first of five roundings that would be
  accepted as a deed, and is only withheld if none would be.

## What's only tested
`stet test --scripts` runs the tests. Among them, test/reference.py compares every printed digit
with a separate 80-digit calculation, on 2,800 drawn deeds. These jobs have no proof:

- Reading the options and passing them on, and reading what one line of a deed says.
- Turning a call into a northing and an easting, to within the 10^-25 that's allowed.
- Working out the Misclosure line, and turning the shoelace sum into square feet, acres and so on.
- Working out a description's angles, and how many places each rounding keeps.
- Wording and rounding all that's printed, including a description's heading and last three lines.
- Choosing the exit code, apart from what's said above.

Three things are checked on every run, and a failed check stops the program with exit code 101: that
the arithmetic stays in range, that each square root is right, and that a description's text reads
back as exactly the calls that were judged.
