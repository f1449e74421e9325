# Notes

## Rules that must always hold
These hold with or without instruments.

1. If my measurements and instruments are as good as I said, one of the positions is where I am, and its ellipse holds me about as often as it promises. That has a limit, for bearings as well as angles: with no range, from more than about five times the landmarks' spread away, ellipses hold less often than they promise, and every position may be wrong. A range whose offset is wholly unknown doesn't count as a range there. Rates have a limit too: near 10%, or with hundreds of readings at 2%, they pull the fix toward the beacons, so that ellipses hold less often.
2. If I'm given the best position, I'm also given its mirror image, or any other position, whatever offset it needs, whenever that's within the margin, which is `-2 ln(false_alarm_rate)` in chi-square, or 13.8 by default.
3. With too few independent observations, I'm told so, and get no position. That includes wholly unknown offsets that leave a whole curve fitting, as far as the errors can tell.
4. Each of my observations is listed exactly once, as used or rejected, and has a residual at every position.
5. Bearings a full turn apart mean the same thing.
6. Every position that I get passes the chi-square test, or is within the margin of a fit to the same observations that does. Each wholly unknown offset costs that test a degree of freedom, down to one. No observation is rejected unless that resolves a conflict, and an instrument or its offset's sigma never is.
7. Changing `confidence` changes my ellipses and nothing else in the report.
8. No reading of mine is rejected when dropping another would do just as well.
9. Adding the same amount to every reading of an instrument whose offset is wholly unknown changes that offset and, but for rounding, nothing else.
10. A lone reading on an instrument whose offset is wholly unknown is used, has a residual of 0, and changes nothing else.
11. A range with a rate gives the report that I'd get by working out its sigma by hand, as README.md does under Rates. So a rate of 0 is the same as none.
12. If all of my readings pass the test at the place where I am, none is rejected or left out, and I'm told of no conflict, however I mix rough and precise ones. The one known exception is a single sextant that sights both very close and very distant landmarks, in about 1 such scene in 5,000.
13. Readings that confine me to a small patch aren't `underdetermined` because of an offset, whether it has a sigma or is wholly unknown.
14. When a fix's ellipse holds me, my instrument's true offset is nearly always within three of the sigmas that it reports. The exception is two angles with an offset sigma of tens of degrees and no reading to spare, which put it farther out about 1 time in 40.

## Other rules

### Positions
- Curves that miss each other by no more than their errors explain give a position in the gap.
- A position may be on a sighted landmark, if the other observations put it there.
- Mirror images are both returned even if their ellipses overlap. Those that tie come in no promised order.
- The margin is measured from the best fit to the same observations, even one at infinity.
- A fit that's over ten times the scene's span away, and could as well be at any greater distance, is only returned beside one whose distance is known. So transits keep their position, beside any far crossing. If there's no such other fit, the verdict is `underdetermined`. A fit that's best at infinity, as for angles of exactly 0, is never returned.

### Conflicts
- The chi-square test is on the total, so among hundreds of sound observations, one that's a few sigmas out is still used.
- An observation is a suspect if the others pass the test without it. The best suspect, and each that ties with it, has all of its fixes. Another only makes a dispute if it leads somewhere else, within the margin of the least chi-square, and it then has its mirror image too, unless a better fix stands for that. Two fixes are at the same place if each is inside the other's 95% ellipse.
- One that ties, but leaves the others just failing the test, gets no fix (rule 6). If that leaves only one suspect, the verdict is `conflicting` (rule 8).
- The verdict is also `conflicting` if one way of resolving a conflict leaves too few independent observations, since the position could then be anywhere along a curve, or at any distance.

### Independence
- Independence is judged by the expected errors, always at 95%. So two bearings that are good to 1° have to cross at more than about 3.5°, and two ranges that are good to 1 m need landmarks more than about 3.5 m apart.
- Ranges count as one if their errors can't tell their landmarks apart, or if they fit all the way round a circle. Either way the landmarks have to be inside that circle.
- Repeats of one measurement are underdetermined even if they disagree, and so are readings of wholly unknown offsets that only have two different landmarks, or pairs of them, with nothing else. Ranges to landmarks that are only close together can conflict.
- Readings of a wholly unknown offset that all have the same landmarks say nothing about the position, but can conflict with each other.
- An observation counts, however rough it is. So a tape with a hopeless bearing or a rough, distant beacon gives a position, whose ellipse is larger than the tape's circle. But a whole curve that an unknown offset leaves is underdetermined even if a rough observation crosses it, unless the observations with no such offset are independent by themselves.
- A whole curve fits if a fit's 95% region follows it to a landmark or to infinity at both ends, or all the way round a loop that's wider than the instruments' field of landmarks.
- A region is a patch, and not a curve, if it's under 1.25 times as long as that field, and isn't thin. One as long as the field may be four times as long as it's wide, one half that long eight times, and so on. A curve that's over 5.99 worse than such a patch, in chi-square, is only another position.
- An offset's sigma counts, however wide it is. It blurs how that instrument's readings cross others, but not how they cross each other. Readings that would leave no whole curve with that offset wholly unknown are only underdetermined if they leave one with its sigma.

### Ellipses and offsets' sigmas
- If a region is bounded at 95% but endless at the `confidence` that's asked for, its ellipse is a circle of some 1e16 times the scene's span.
- With instruments, an ellipse is lengthened where its region is over 1.5 times as long on one side. If the region has no far end, that's some 700 times the scene's span or the fix's distance. It's shortened where the region is plainly shorter, and an offset's sigma then comes from how far the offset changes along that region.
- An offset's sigma is at least a third of the most that the offset changes in the fix's 95% region, or in the parts of its 95% ellipse that are within 25 of its chi-square. But it's never more than the `offset_sigma` that was given.
- An instrument whose only reading is left out has an offset of 0, give or take its `offset_sigma`.
- If the position is exactly on the landmark of a lone sighting, its wholly unknown offset has a sigma of 180°.

### Refusals
- An observation with several flaws is refused for the first of these: a rate that's misplaced or negative, a number that's out of range, a negative distance, a sigma that's too small, an angle between a landmark and itself, a flaw in its instrument, and an expected error that only the `offset_sigma` takes beyond 1e30.
- The limits on an `offset_sigma` are those on the sigma of the instrument's first reading, whatever that reading's rate.
- Of readings that share a wholly unknown offset, the first with a rate is the one that's refused (rule 9), or the second reading if the first has a rate. A lone reading may have one (rule 10). That only shows in its own offset's sigma, which then grows with the reading.
