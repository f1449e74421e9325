# Reviews

## 2027-01-08, at 80d6b1f
Some 200,000 calls of `solve` were made from a separate program, on scenes built from a known position. Many were checked against an independent chi-square and minimizer. They had landmarks in a field, a row, clusters, a grid, and from 2 m to 10 km away; instruments, rates and blunders; precise readings among rough ones; positions on a landmark or a danger circle; reversed order and map coordinates; extreme options; and conflicts among up to 2,000 readings. Nothing panicked, and both bugs need an instrument.

Options are the defaults, and indexes count from 0.

### Bug 1: rough, distant beacons make it lose a precise receiver's position
In each case the true position is (0, 0), and every reading is sound. First come a receiver's ranges, each with sigma 0.02 and made with `instrument(1, offset_sigma: none)`. Then come eight rough, plain ranges, to (1000, 0), (0, 1000), (-1000, 0), (0, -1000), (600, 800), (-600, -800), (800, -600) and (-800, 600).

| Receiver's ranges | Rough ranges | Their sigma | Chi-square at (0, 0) | What `solve` gives |
|-|-|-|-|-|
| 18.03 to (-10, 15), 7.07 to (-5, 5), 20 to (0, 20) | 930, 1040, 1130, 940, 900, 1050, 880, 1000 | 100 | 5.40 | **`unique` at (41.36, -137.87), with nothing rejected** and chi-square 22.78. That's 144 m out, and the ellipse doesn't hold (0, 0). |
| 5 to (-5, 0), 11.18 to (5, 10), 25 to (20, -15) | 970, 1020, 1080, 1030, 1060, 1040, 970, 1000 | 50 | 5.88 | `unique` at (15.14, 8.57), with observation 0 rejected, though it's exact. |
| 7.07 to (-5, -5), 7.07 to (5, -5), 10 to (10, 0) | 980, 1040, 970, 1020, 990, 970, 920, 980 | 50 | 4.44 | `disputed`, at (4.24, -17.83) and (0, -17.44). |
| 5 to (0, -5), 10 to (0, 10), 25 to (15, 20), 20.62 to (20, -5) | 920, 1020, 1060, 1040, 960, 1060, 940, 950 | 50 | 9.36 | `conflicting`. In reverse order it's `unique`, with a sound rough range rejected. |

**The right answer** to each is a fix within 0.1 of (0, 0), with nothing left out. All of the observations pass the test there, whose limit is 26.1, or 27.9 in the last case, and the receiver's ranges alone are `unique` there. These answers break rules 1 and 6 in NOTES.md.

With three to six such beacons in a 40 m square, sound readings were blamed or called a conflict in 74 of 4,829 scenes at a rough sigma of 50, and in 356 of 4,799 at 100. All of those scenes passed the test at the true position. At 100 it's as common with seven rough ranges, rare with six, and wasn't seen with four. With an offset sigma of 100 or 1,000 it's about 1 scene in 120.

### Bug 2: one wild reading of an instrument takes minutes
One receiver with a wholly unknown offset gives exact ranges from (3.5, 4.5), each with sigma 0.1, to the 2,000 landmarks (5i - 100, 4j - 100), for i from 0 to 39 and, within each i, j from 0 to 49. With 30 added to observation 1000, `solve` takes 6 s. With 1,000,000 added it gives the same fix, but takes **135 s**.

README.md says that a conflict among 1,000 takes 2 to 17 s, which would be at most 68 s here. Among 1,000 such ranges, the two blunders took 1.2 s and 35 s. A sextant's 1,000 angles, all given counterclockwise by mistake, took 50 s to be `conflicting`.

### For the owner to decide
- **Should rule 1 state a limit for rates?** The ticket grows a range's error from the measured distance, so a reading that's short by chance counts for more. With many readings that pulls the fix toward the beacons, and nothing warns of it. From (0, 0), with sound readings spread evenly over (100, 0), (0, 100) and (100, 100), the 95% ellipse of a "0.5 + 2%" beacon held the position in 95% of scenes with 30 readings, 92% with 300 and 49% with 3,000. At "0.5 + 10%" it was 82% with 30, and 11% with 300.
- **Should ranges that share a wholly unknown offset have rates?** The ticket says "any range", but its case 6 with a wholly unknown offset is refused at index 1. So a "2%" beacon can't be used that way with an unknown clock. NOTES.md already asks this. A lone such reading is accepted, and bends rule 9: with rate 2, adding 1,000,000 to it took its offset's sigma from 0.02 to 2.0.
- **Is a position from a danger circle acceptable 1 time in 6?** README.md says about 1 in 25 for dependent observations. Take six landmarks 100 from (0, 0), at bearings 0°, 30°, … 150°, and the five angles between neighbors, each with sigma 0.1. Seen from (-100, 0), 311 of 2,000 sound scenes got a position. Readings of 15°, 15°, 15.1°, 15.1° and 15.2° are `unique` at (-8.8, -99.2), though semi-axes of 117 and 68 do give a warning.
- **Should a position be `unique` where README.md warns that it may be wrong?** Nothing in the report shows it. From (900, 0), a receiver with a wholly unknown offset gives sound ranges of 875.7162 to (28, -88), 997.5391 to (-98, -32) and 922.9076 to (-21, -58), each with sigma 0.5. They're `unique` at (28.5, -120.6), with semi-axes 16.5 and 2.0, though chi-square is only 2.4 at the true position, 880 m away. Likewise, with two 1° angles from ten times the landmarks' spread away, an ellipse held the position in 74% of the scenes that got one.
