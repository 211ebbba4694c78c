# traverse

Turns a deed's bearings and distances into parcel corners and area. It reports the misclosure, and
adjusts it by the compass rule only if the gap meets both of your limits and the adjusted boundary
never crosses or touches itself. It can also write the adjusted boundary as a new description, and
give a rough area for a deed that's over your limits.

## Running it
`stet build` writes the program to tmp/main.

```sh
cat > tmp/lot.txt <<'END'
# Lot 7
N 12°30'00" E  310.25   # to an iron pin
S 78 15 30 E   205.10
S 10-05 W      297.75
N 81 35 W      218.15
END
tmp/main tmp/lot.txt --max-gap 0.25 --max-share 1:5000 --north 5000 --east 2000
```
```text
Legs        4
Perimeter   1031.2500 ft
Misclosure  0.0681 ft (north -0.0621, east 0.0280)
Precision   1:15136
Limits      0.25 ft and 1:5000

Adjusted by the compass rule.

Leg    Deed bearing   Deed distance  Corner north  Corner east
Start                                   5000.0000    2000.0000
1      N 12°30'00" E       310.2500     5302.9145    2067.1420
2      S 78°15'30" E       205.1000     5261.1891    2267.9447
3      S 10°05'00" W       297.7500     4968.0561    2215.8064
4      N 81°35'00" W       218.1500     5000.0000    2000.0000

Area  64276.5396 sq ft (1.4756 acres)
```

Both limits are required. The start is at 0, 0 unless you give `--north` and `--east`. Distances
are in feet, or in meters with `--unit m`. With no file, the deed is read from standard input.

Neighboring legs whose deed bearings are exactly opposite always overlap, however the adjustment
moves them. The last and first legs are neighbors, so leave out a tie to the starting point.

| Exit code | Meaning |
|-|-|
| 0 | Adjusted. The corners and the area are printed, or with `--describe`, the description. |
| 1 | The gap is over a limit, even if a rough area is given. |
| 2 | The deed or an option can't be read. |
| 3 | The adjusted boundary would cross or touch itself. The offending legs are named. |
| 4 | The report or the description couldn't be written. |
| 5 | With `--describe`, no rounded calls meet the limits and stay simple. Nothing is printed but that error. |

## Getting a new description
Add `--describe`, and an accepted deed gets its adjusted bearings and distances in place of the
report. A refused deed gets what it would without the option. For the deed above:

```text
# Adjusted by the compass rule, in ft, from north 5000.0000, east 2000.0000
N 12°29'52" E 310.27 # to an iron pin
S 78°15'41" E 205.09
S 10°05'08" W 297.73
N 81°34'49" W 218.16
# Misclosure  0.0080 ft (north 0.0075, east -0.0030)
# Precision   1:128114
# Area  64276.5254 sq ft (1.4756 acres)
```

Each call is rounded by itself, to whole seconds and to two places in feet or three in meters, and
keeps the comment from its leg's line. Rounding opens the boundary again, so the rounded calls are
judged as a deed of their own, with the same options. If they wouldn't be accepted, the seconds and
the distances get the fewest extra places that work, up to four. The last three lines are the
figures for these calls, and not for the old ones.

Keep the heading with the calls. If you feed them back in another unit, whether you gave it or it's
the default, the heading is refused as a bad line, and you're told which `--unit` would match.

## Getting a rough area
Add `--rough-area`, and the report of a deed that's over either limit ends with an unadjusted area.
It still exits with 1, and gets no corners or description. Any other deed gets what it would without
the option. For the deed above, with 297.75 mistyped as 279.75:

```text
Not adjusted: the misclosure is too large, so there are no corners.
  The gap of 17.9438178 ft is over the limit of 0.25 ft.
  The gap is more than 1:5000 of the perimeter.

Rough area  62319.5551 sq ft (1.4307 acres), unadjusted, with leg 4 run to the start
```

**A rough area can be far out.** It depends on which leg is last: `N 100, E 100, S 110, W 100` gets
10,500 sq ft, and `W 100, N 100, E 100, S 110` gets 10,000. A wrong or missing call can put it far
from the true area, with only the misclosure to warn you.

The corners are taken just as the calls give them, and the last leg is run straight to the start,
whatever its own call says. If that boundary would cross or touch itself, you get its offending legs
and no area. That includes a last leg that already begins on the start, since it's left no length.

```text
No rough area: with leg 4 run to the start, the unadjusted boundary would cross or touch itself.
  Leg 2 (N 90°00'00" E 100 ft) crosses or touches leg 4.
  Leg 4 (run to the start) crosses or touches leg 2.
```

## Writing a deed
Each line has a bearing, a space and a distance, and `#` starts a comment. A bearing is N or S, an
angle of up to 90 degrees, and E or W. Minutes and seconds are optional, and only seconds can have
a fraction. Degrees, minutes and whole seconds each have at most two digits, so write 0°30' as
`0 30`, and not `0030`. A due bearing can be just `N`, `East` and so on. Save the deed as UTF-8,
with LF or CR LF line endings.

A deed needs at least 3 legs. Numbers can have 9 decimal places, and the perimeter and the start's
coordinates can be up to a billion. Every pair of legs is compared, so 10,000 legs take under a
second, and 100,000 about half a minute. `--describe` compares them again for each rounding that it
tries, so it takes up to six times as long. A deed that's over your limits only has its legs
compared with `--rough-area`.

## What's proved and what's tested
The proofs are about what the program works out and decides. Two jobs are only tested, and the rules
below rely on them. One is turning each bearing and distance into a northing and an easting. The
other is printing the answers, which includes working out the figures on the Misclosure line.

Proved, of reading the deed:
- If a deed is read, each line that isn't blank or a comment has given exactly one leg, in order.
  If any line can't be read, the deed is refused by the number of the first such line. Which lines
  can be read, and the bearing, distance and comment that they give, is only tested.
- A deed isn't read if any line is a description's heading for the other unit, and the unit that it's
  read in is the one that the report or description gets. That a description begins with the heading
  for its own unit is only tested.

Proved, of the adjustment:
- The perimeter and the gap are the sums over all the legs.
- A deed is refused for its gap exactly when that gap, unrounded, misses either limit. The
  comparison allows 10^-25 for each leg, so that a gap exactly on a limit meets it.
- The precision is the strictest share limit that the deed meets. A gap that's reported as over the
  distance limit is rounded up to the smallest limit that it would meet.
- The adjusted boundary starts and ends exactly on the starting point.
- Each corner, and each leg's correction, is what the compass rule gives, to about a billionth.
- A deed within its limits is accepted exactly when no two of its adjusted legs touch. With the
  corners kept to a billionth, legs touch if they come within two billionths, both north-south and
  east-west. Neighboring legs touch if the far end of either comes that near the other. The printed
  corners have only four places, so legs that pass within 0.0001 can look as if they touch there.
  Neighbors also touch if their deed bearings are exactly opposite, so such a deed is never accepted.
- A rejection lists every leg that touches another and no other leg, once each and in order. Beside
  each is the first leg that it touches, and whether the two are neighbors.
- Keeping corners to a billionth never hides a touch. If a deed is within its limits, any leg that
  would cross or touch another with nothing rounded is listed. Neighbors may meet at their corner.
- The area comes from the shoelace formula over the adjusted corners, and the report only gives that
  area for an accepted boundary. Turning that sum into square feet, acres and so on is only tested.

Proved, of a description:
- One is only made for a deed that has been accepted, from that deed's adjusted corners, and is
  judged by the same limits and start.
- Its calls are accepted as a deed. That the text says just those calls is checked at run time.
  That the three lines under them give those calls' misclosure, precision and area is only tested.
- No call is exactly opposite the next, and the last isn't opposite the first.
- It has one call for each leg, in order, with that leg's comment. Each distance is the distance
  between the leg's corners, rounded with halves up. Each bearing has the right letters. That its
  angle is right, to the nearest second or finer, is only tested.
- It uses the first of five roundings that would be accepted, and is only withheld if none would be.
  How many places each rounding keeps, in the distances and in the seconds, is only tested.

Proved, of a rough area:
- Each corner is where the calls before it lead, to the nearest billionth and with no correction,
  and the last leg ends on the start. The start's coordinates and the limits play no part in them.
- That boundary counts as simple exactly when no two of its legs touch, going by its corners and not
  the deed's bearings. Its offending legs are listed as an adjusted boundary's are, and keeping
  corners to a billionth never hides a touch.
- A rough area is only given if that boundary is simple, the deed is over a limit and you asked. It
  comes from the same shoelace formula. That you always get one in that case is only tested.
- A deed that's over a limit gets no table of corners and no description. It exits with 1, or with 4
  if its report can't be written. The 141 for a closed pipe is only tested.

Only tested:
- What one line says, including that an unusual line break is refused. Drawn legs are read back in
  four notations, and 75,000 ways to write an angle are compared with a model. The limit of two
  digits is tried on each part of a bearing, with every number up to 130 and up to 30 digits.
- That a leg's northing and easting are within the 10^-25 that's allowed. They're within a tenth of
  that of an independent 48-place value, for drawn legs and for the longest leg at 2,000 bearings.
- Reading the options, passing them on, printing the report and rounding its figures, and the other
  exit codes. test/reference.py compares every digit of the report with a separate calculation to 80
  digits, on 2,800 drawn deeds with varied limits, starts and units. Those include exact touches,
  and opposite calls, gaps on a limit and figures on a half, or just to either side.
- A description's angles and wording, and that its last three lines match the report's. The
  reference compares every digit of what `--describe` gives those same deeds, which include some for
  each count of extra places and some that get no description. The longest legs are also tried two
  billionths to either side of a half.
- What `--rough-area` prints, and that it changes nothing for other deeds. The reference compares
  every digit on those same deeds, which include rough boundaries that touch themselves exactly.

Checked at run time:
- That the arithmetic never overflows, and each corner stays in range. The proofs are about runs
  that finish, and a failed check would stop the program with exit code 101. The tests try the
  longest perimeter and the largest gap, from the farthest start.
- That each square root behind the gap, the precision and a call's distance is right.
- That a description reads back as exactly the calls that were judged, before it's printed.
