# Reviews

## 2027-01-08, at 80d6b1f
Some 200,000 calls of `solve` were made from a separate program, on scenes built from a known position. Many were checked against an independent chi-square and minimizer. They had landmarks in a field, a row, clusters, a grid, and from 2 m to 10 km away; instruments, rates and blunders; precise readings among rough ones; positions on a landmark or a danger circle; reversed order and map coordinates; extreme options; and conflicts among up to 2,000 readings. Nothing panicked, and both bugs need an instrument.

Options are the defaults, and indexes count from 0.

### Bug 1: rough, distant beacons make it lose a precise receiver's position
In each case the true position is (0, 0), and every reading is sound. First come a receiver's ranges, each with sigma 0.02 and made with `instrument(1, offset_sigma: none)`. Then come eight rough, plain ranges, to (1000, 0), (0, 1000), (-1000, 0), (0, -1000), (600, 800), (-600, -800), (800, -600) and (-800, 600).

| Receiver's ranges | Rough ranges | Their sigma | Chi-square at (0, 0) | What `solve` gives |
|-|-|-|-|-|
| 18.03 to (-10, 15), 7.07 to (-5, 5), 20 to (0, 20) | 930, 1040, 1130, 940, 900, 1050, 880, 1000 | 100 | 5.40 | **`unique` at (41.36, -137.87), with nothing rejected** and chi-square 22.78. That's 144 m out, and the ellipse doesn't hold (0, 0). |
| 5 to (-5, 0), 11.18 to (5, 10), 25 to (20, -15) | 970, 1020, 1080, 1030, 1060, 1040, 970, 1000 | 50 | 5.88 | `unique` at (15.14, 8.57), with observation 0 rejected, though it's exact. |
| 7.07 to (-5, -5), 7.07 to (5, -5), 10 to (10, 0) | 980, 1040, 970, 1020, 990, 970, 920, 980 | 50 | 4.44 | `disputed`, at (4.24, -17.83) and (0, -17.44). |
| 5 to (0, -5), 10 to (0, 10), 25 to (15, 20), 20.62 to (20, -5) | 920, 1020, 1060, 1040, 960, 1060, 940, 950 | 50 | 9.36 | `conflicting`. In reverse order it's `unique`, with a sound rough range rejected. |

**The right answer** to each is a fix within 0.1 of (0, 0), with nothing left out. All of the observations pass the test there, whose limit is 26.1, or 27.9 in the last case, and the receiver's ranges alone are `unique` there. These answers break rules 1 and 6 in NOTES.md.

With three to six such beacons in a 40 m square, sound readings were blamed or called a conflict in 74 of 4,829 scenes at a rough sigma of 50, and in 356 of 4,799 at 100. All of those scenes passed the test at the true position. At 100 it's as common with seven rough ranges, rare with six, and wasn't seen with four. With an offset sigma of 100 or 1,000 it's about 1 scene in 120.

### Bug 2: one wild reading of an instrument takes minutes
One receiver with a wholly unknown offset gives exact ranges from (3.5, 4.5), each with sigma 0.1, to the 2,000 landmarks (5i - 100, 4j - 100), for i from 0 to 39 and, within each i, j from 0 to 49. With 30 added to observation 1000, `solve` takes 6 s. With 1,000,000 added it gives the same fix, but takes **135 s**.

README.md says that a conflict among 1,000 takes 2 to 17 s, which would be at most 68 s here. Among 1,000 such ranges, the two blunders took 1.2 s and 35 s. A sextant's 1,000 angles, all given counterclockwise by mistake, took 50 s to be `conflicting`.

### For the owner to decide
- **Should rule 1 state a limit for rates?** The ticket grows a range's error from the measured distance, so a reading that's short by chance counts for more. With many readings that pulls the fix toward the beacons, and nothing warns of it. From (0, 0), with sound readings spread evenly over (100, 0), (0, 100) and (100, 100), the 95% ellipse of a "0.5 + 2%" beacon held the position in 95% of scenes with 30 readings, 92% with 300 and 49% with 3,000. At "0.5 + 10%" it was 82% with 30, and 11% with 300.
- **Should ranges that share a wholly unknown offset have rates?** The ticket says "any range", but its case 6 with a wholly unknown offset is refused at index 1. So a "2%" beacon can't be used that way with an unknown clock. NOTES.md already asks this. A lone such reading is accepted, and bends rule 9: with rate 2, adding 1,000,000 to it took its offset's sigma from 0.02 to 2.0.
- **Is a position from a danger circle acceptable 1 time in 6?** README.md says about 1 in 25 for dependent observations. Take six landmarks 100 from (0, 0), at bearings 0°, 30°, … 150°, and the five angles between neighbors, each with sigma 0.1. Seen from (-100, 0), 311 of 2,000 sound scenes got a position. Readings of 15°, 15°, 15.1°, 15.1° and 15.2° are `unique` at (-8.8, -99.2), though semi-axes of 117 and 68 do give a warning.
- **Should a position be `unique` where README.md warns that it may be wrong?** Nothing in the report shows it. From (900, 0), a receiver with a wholly unknown offset gives sound ranges of 875.7162 to (28, -88), 997.5391 to (-98, -32) and 922.9076 to (-21, -58), each with sigma 0.5. They're `unique` at (28.5, -120.6), with semi-axes 16.5 and 2.0, though chi-square is only 2.4 at the true position, 880 m away. Likewise, with two 1° angles from ten times the landmarks' spread away, an ellipse held the position in 74% of the scenes that got one.

## 2027-01-08, at 2a10539
This second review of the same code looked where the first didn't, with about a million calls from a separate program. Some 75,000 were checked against an independent minimizer with many starts.

These gave no bug: total stations, rounds of directions, up to 250 instruments, repeated readings, and a blunder among any of those; plain precise readings among rough ones; another unit of length, a rotated map, back bearings, whole turns, and rules 9 and 10; dependent scenes with sigmas down to 0.0003; and numbers from 1e-30 to 1e30, whose fixes were all finite. Nothing panicked.

Options are the defaults unless given, and indexes count from 0. The bugs are numbered on from those above, worst first.

### Bug 3: a receiver in the middle of many beacons is `underdetermined`
There are 25 beacons, at every (x, y) with x and y in -4, -2, 0, 2 and 4. A receiver at (1, 0) gives its true distance to each, rounded to 0.01, with sigma 2 and made with `instrument(1, offset_sigma: none)`. `solve` says **`underdetermined`**.

**The right answer** is `unique` at (1, 0). No curve fits: on a dense grid, the whole 95% region is within 1.6 of that point, and chi-square is over 38 all round from 30 away. With an offset sigma of 1,000, the same readings are `unique` there, with semi-axes of 1.42. SPEC.md keeps this verdict for too few independent observations.

With 50 added to the range to (-4, -4), it's `conflicting`, where that reading should be rejected.

This is common where the sigma is comparable to the beacons' spacing. In each of these sound scenes, the receiver was within half a spacing of the grid's center along each axis. With an offset sigma of 1,000, all of them got a position.

| Beacons | Spacing | Sigma | `underdetermined`, of 500 |
|-|-|-|-|
| 3 by 3 | 2 | 1 | 269 |
| 5 by 5 | 2 | 1 | 11 |
| 5 by 5 | 2 | 2 | 413 |
| 10 by 10 | 1 | 3 | 486 |

### Bug 4: an offset's sigma can be far too small
One receiver with a wholly unknown offset is at (0, 0), and its true offset is 0. Every range is sound, with sigma 1.

| Ranges | Chi-square at the true position and offset | The `unique` fix's semi-major axis | Its offset |
|-|-|-|-|
| 96.4 to (94, 18), 107.6 to (105, 27), 196.9 to (197, 2) | 1.16 | 44,281 | **94.5, give or take 0.72** |
| 243.5 to (-233, -70), 252.8 to (-243, -71), 107.3 to (-106, 18), 96.3 to (-94, 11) | 2.97 | 57,058 | **87.0, give or take 2.07** |

**The right answer** has a sigma of tens at least, since an offset of 0 fits well. README.md says that the sigma "allows for the doubt in the position". Here the ellipse admits that doubt, but the offsets are 132 and 42 sigmas out.

It happens well inside rule 1's limit. From twice as far from the beacons' center as the farthest beacon, and counting only scenes where an ellipse held the position, every fix's offset was over 5 sigmas out in 98 of 8,720 scenes with three ranges, 45 of 9,148 with four and 16 of 9,303 with five.

### Bug 5: knowing more about an offset takes the position away
One compass gives bearings of 0° to (0, 100) and 180° to (0, -100). A plain bearing to (20, 100) is 11.31°. Each has sigma 0.1.

If the compass's offset is wholly unknown, or has a sigma of 1 or 2, they're `unique` at (0, 0), with semi-axes 2.69 and 0.25. With an offset sigma of 5 or 20, they're **`underdetermined`**.

**The right answer** is the same fix. The two readings settle the offset to 0.07° by themselves, and with an offset sigma of 5 the 95% region is within 2.8 of (0, 0). NOTES.md lets an offset's sigma blur a crossing, but it can't say less than a wholly unknown offset does. A sextant that measures one angle both ways round can lose its position in the same way.

### Bug 6: one wild range takes minutes with no instrument too
Plain, exact ranges from (3.5, 4.5), each with sigma 0.1, go to the 10,000 landmarks (2i - 100, 2j - 100), for i from 0 to 99 and, within each i, j from 0 to 99. With 30 added to observation 5000, `solve` takes 18 s. With 1,000,000 added it gives the same fix, but takes **238 s**, where README.md says 30 s. This may be bug 2, which then doesn't need an instrument.

### Bug 7: a higher `confidence` can give a smaller ellipse
A range of 5 to (0, 0) is made with `instrument(1, offset_sigma: 0.5)`, and a plain range to (30, 0) is 26. Each has sigma 0.01. The fix at (4.15, 2.79) has semi-axes of 4.81 and 0.44 at a `confidence` of 0.95, but **2.36 and 0.11 at 0.99**. So (4.5, 6) is in the 95% ellipse and not in the 99% one.

**The right answer** is a 99% ellipse that holds the 95% one. It was shorter in 11 of 840 such pairs of ranges, and this wasn't seen without an instrument.

### For the owner to decide
- **Should rough readings be able to hide a large blunder in a precise one?** NOTES.md allows for one that's "a few sigmas out" among hundreds. Take ranges of 10.15 to (10, 0), and 10 to each of (0, 10), (-10, 0), (0, -10) and (6, 8), all with sigma 0.01. The first is 15 sigmas out, and is rejected. Beside 1,000 sound ranges with sigma 50, it was used in 66 of 100 scenes. Beside just 100 exact ranges to (1000, 0) with that sigma, they're `unique` at (-0.066, 0.012) with nothing rejected, which is four times the semi-major axis from the truth. Only the residuals show it.
- **Should a range of 0 give a tight ellipse?** README.md calls an ellipse a rough guide beside a landmark. A range of 0 to (0, 0) with sigma 0.01 puts the position within 0.025 by itself. With a bearing of 0° to (0, 1000), with sigma 1, both semi-axes are 1.45.
