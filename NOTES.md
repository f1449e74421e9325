# Notes

## Open questions
- **Is a tiny angle a pair of landmarks in line, or a pair that's far away?** The readings can't say. If a near position fits, it's returned, and so is any far crossing. That still breaks rule 1 for someone who really is far away and has no range. With two angles to a cluster of landmarks 10 to 10,000 times smaller than its distance, 29% of random scenes got only ellipses that missed, though one was so large as to warn of it. With bearings in the mix there may be no far crossing, and 2% got a wrong position with no warning. Answering `underdetermined` whenever any greater distance fits would end that, but transits would then give no position.
- **Should repeats that disagree be a conflict?** Tapes of 5 m and 50 m to one landmark, and nothing else, are `underdetermined`, with no hint that one is wrong.
- **What is "used" when there's no position?** An observation is rejected only when it's singled out as the cause of a conflict. All the others are listed as used, whatever the verdict.
- **Does an observation count if it's too rough to add anything?** A tape of 0.5 m, with a compass bearing or a rough beacon from 100 m away, fits all the way round the tape's circle. That still says where I am, so it gives a position, whose ellipse is larger than the circle. The same goes for a long tape and a hopeless bearing, so look at the ellipse.
- **Where is an angle measured?** At the unknown point, between two landmarks, as with a sextant. An angle that's turned at a landmark can be given as a bearing from it.

## Rules that must always hold
1. If my measurements are as good as I said, one of the positions is where I am, and its ellipse holds me about as often as it promises.
2. If I'm given the best position, I'm also given its mirror image whenever that's within the margin, which is `-2 ln(false_alarm_rate)` in chi-square, or 13.8 by default.
3. With too few independent observations, I'm told so, and get no position.
4. Each of my observations is listed exactly once, as used or rejected, and has a residual at every position.
5. Bearings a full turn apart mean the same thing.
6. Every position that I get passes the chi-square test, or is within the margin of a fit to the same observations that does. No observation is rejected unless that resolves a conflict.
7. Changing `confidence` changes my ellipses and nothing else in the report.
8. No reading of mine is rejected when dropping another would do just as well.

## Other rules
- Observations conflict when their best fit fails a chi-square test at `false_alarm_rate`. The test is on their total, so among hundreds of sound observations, one that's a few sigmas out is still used.
- Curves that miss each other by no more than their errors explain give a position in the gap.
- The margin is measured from the best fit to the same observations, even one at infinity. So a suspect that's reported in a dispute has its own mirror image, unless a better fix stands for it.
- Mirror images are both returned even if their ellipses overlap. Those that tie come in no promised order.
- Independence is judged by the expected errors, always at 95%. So two bearings that are good to 1° have to cross at more than about 3.5°, and two ranges that are good to 1 m need landmarks more than about 3.5 m apart.
- Ranges count as one if their errors can't tell their landmarks apart, or if they fit all the way round a circle. Either way the landmarks have to be inside that circle.
- Repeats of one measurement are underdetermined, even if they disagree. Ranges to landmarks that are only close together can conflict.
- If dropping any of several observations resolves a conflict, as with one blunder among three ranges, the verdict is `disputed`, nothing is rejected, and each fix names the observation that it leaves out.
- A suspect ties with the best one if dropping it leaves a chi-square within 0.01 of the least. Each tied suspect has all of its fixes, even at the same place.
- A suspect that doesn't tie only makes a dispute if it leads somewhere else, within the margin of the least chi-square. Two fixes are at the same place if each is inside the other's 95% ellipse.
- A tied suspect gets no fix if the other observations still just fail the test without it (rule 6). If that leaves only one suspect, the verdict is `conflicting` (rule 8).
- If one way of resolving a conflict leaves too few independent observations, the verdict is `conflicting`, since the position could then be anywhere along a curve, or at any distance.
- From far enough away all landmarks line up, so small angles always fit there. A fit that's over ten times the scene's span away, and could as well be at any greater distance, is only returned beside one whose distance is known. If there's no other, the verdict is `underdetermined`. A fit that's best at infinity, as for angles of exactly 0, is never returned.
- Every ellipse is finite. If the region is bounded at 95% but endless at the `confidence` that's asked for, it's drawn as a circle of some 1e16 times the scene's span.
- A position may be on a sighted landmark, if the other observations put it there.
