# Notes

## Open questions
- **If a whole curve fits with an offset sigma, should a wholly unknown offset lose its position too?** Giving an offset a sigma should never take the position away, but rule 3 outranks that. They clash in a few scenes whose readings are all but dependent, such as three bearings that are nearly in line. With a wholly unknown offset those can narrowly get a position, with a huge ellipse. With a sigma they're underdetermined.
- **Should a receiver among its beacons get a position if its 95% region runs on to infinity?** That's taken for a whole curve, and not a small patch, so it's underdetermined. With nine beacons 2 m apart and a sigma of 1, it's about 1 sound scene in 10.

## Rules that must always hold
Each of these covers readings that were made with an instrument too.

1. If my measurements and instruments are as good as I said, one of the positions is where I am, and its ellipse holds me about as often as it promises. That has a limit, for bearings as well as angles: with no range, from more than about five times the landmarks' spread away, ellipses hold less often than they promise, and every position may be wrong. A range whose offset is wholly unknown doesn't count as a range there. Rates have a limit too: near 10%, or with hundreds of readings at 2%, they pull the fix toward the beacons, so that ellipses hold less often.
2. If I'm given the best position, I'm also given its mirror image, or any other position, whatever offset it needs, whenever that's within the margin, which is `-2 ln(false_alarm_rate)` in chi-square, or 13.8 by default.
3. With too few independent observations, I'm told so, and get no position. That includes wholly unknown offsets that leave a whole curve fitting, as far as the errors can tell.
4. Each of my observations is listed exactly once, as used or rejected, and has a residual at every position.
5. Bearings a full turn apart mean the same thing.
6. Every position that I get passes the chi-square test, or is within the margin of a fit to the same observations that does. Each wholly unknown offset costs that test a degree of freedom, down to one. No observation is rejected unless that resolves a conflict, and an instrument or its offset's sigma never is.
7. Changing `confidence` changes my ellipses and nothing else in the report.
8. No reading of mine is rejected when dropping another would do just as well.
9. Adding the same amount to every reading of an instrument whose offset is wholly unknown changes that offset and, but for rounding, nothing else.
10. A lone reading on an instrument whose offset is wholly unknown is used, has a residual of 0, and changes nothing else.
11. With no instrument, offsets play no part in my report.
12. A plain range with a rate gives the report that I'd get by working out its sigma by hand, as `sigma + rate × distance / 1,000,000`.
13. A rate of 0 is the same as none, and plays no part in my report.
14. If all of my readings pass the test at the place where I am, none is rejected or left out, and I'm told of no conflict, however I mix rough and precise ones.
15. Readings that confine me to a small patch aren't `underdetermined` because of an offset, whether it has a sigma or is wholly unknown.
16. When a fix's ellipse holds me, my instrument's true offset is nearly always within three of the sigmas that it reports.

## Other rules
- An angle is measured at the unknown point, as with a sextant. One that's turned at a landmark can be given as a bearing from it.
- Whatever isn't rejected is listed as used, even in a dispute or when there's no position.
- Observations conflict when their best fit fails a chi-square test at `false_alarm_rate`. The test is on their total, so among hundreds of sound observations, one that's a few sigmas out is still used.
- Curves that miss each other by no more than their errors explain give a position in the gap.
- The margin is measured from the best fit to the same observations, even one at infinity. So a suspect that's reported in a dispute has its own mirror image, unless a better fix stands for it.
- Mirror images are both returned even if their ellipses overlap. Those that tie come in no promised order.
- Independence is judged by the expected errors, always at 95%. So two bearings that are good to 1° have to cross at more than about 3.5°, and two ranges that are good to 1 m need landmarks more than about 3.5 m apart.
- Dependent observations whose errors make them look independent still get a position.
- An observation counts, however rough it is, except against a whole curve that an unknown offset leaves. So a tape with a hopeless bearing or a rough, distant beacon gives a position, whose ellipse is larger than the tape's circle.
- Ranges count as one if their errors can't tell their landmarks apart, or if they fit all the way round a circle. Either way the landmarks have to be inside that circle.
- Repeats of one measurement are underdetermined, even if they disagree. Ranges to landmarks that are only close together can conflict.
- If dropping any of several observations resolves a conflict, as with one blunder among three ranges, the verdict is `disputed`, nothing is rejected, and each fix names the observation that it leaves out.
- A suspect ties with the best one if dropping it leaves a chi-square within 0.01 of the least. Each tied suspect has all of its fixes, even at the same place.
- A suspect that doesn't tie only makes a dispute if it leads somewhere else, within the margin of the least chi-square. Two fixes are at the same place if each is inside the other's 95% ellipse.
- A tied suspect gets no fix if the other observations still just fail the test without it (rule 6). If that leaves only one suspect, the verdict is `conflicting` (rule 8).
- If one way of resolving a conflict leaves too few independent observations, the verdict is `conflicting`, since the position could then be anywhere along a curve, or at any distance.
- Transits keep their position, though the readings can't tell landmarks that are in line from ones that are far away. Any far crossing is returned beside the near one.
- From far enough away all landmarks line up, so small angles always fit there. A fit that's over ten times the scene's span away, and could as well be at any greater distance, is only returned beside one whose distance is known. If there's no other, the verdict is `underdetermined`. A fit that's best at infinity, as for angles of exactly 0, is never returned.
- Every ellipse is finite. If the region is bounded at 95% but endless at the `confidence` that's asked for, it's drawn as a circle of some 1e16 times the scene's span.
- A position may be on a sighted landmark, if the other observations put it there.
- An instrument is known by its id. A reading that gives an id another offset sigma than its first reading did is invalid.
- The limits on an offset's sigma are those on the sigma of the instrument's first reading, whatever that reading's rate.
- Readings that share a wholly unknown offset can't have rates (rule 9). The first with a rate is invalid, or the instrument's second reading if its first has one.
- A lone reading of a wholly unknown offset may have a rate (rule 10). That only shows in its own offset's sigma, which then grows with the reading.
- A negative rate, or one on a bearing or an angle, is named as the flaw whatever else is wrong with that observation.
- Readings of a wholly unknown offset that all have the same landmarks say nothing about the position, but can conflict with each other. If they only have two different landmarks, or pairs of them, and there's nothing else, they're underdetermined even if they disagree.
- With a wholly unknown offset, a whole curve fits if a fit's 95% region follows it to a landmark or to infinity at both ends, or all the way round a loop that's wider than the instruments' field of landmarks. That's underdetermined even if a rough observation crosses it, unless the observations with no such offset are independent by themselves.
- A region is a patch, and not a curve, if it's under 1.25 times as long as the instruments' field of landmarks, and isn't thin. One as long as that field may be four times as long as it's wide, one half that long eight times, and so on. A curve that's over 5.99 worse than such a patch, in chi-square, is only another position.
- An offset's sigma counts, however wide it is. It blurs how that instrument's readings cross others, but not how they cross each other. Readings that would leave no whole curve with that offset wholly unknown are only underdetermined if they leave one with its sigma.
- With instruments, an ellipse is lengthened where its region is over 1.5 times as long on one side. If the region has no far end, that's some 700 times the scene's span or the fix's distance. It's shortened where the region is plainly shorter, and an offset's sigma then comes from how far the offset changes along that region.
- An offset's sigma is at least a third of the most that the offset changes in the fix's 95% region, or in the parts of its 95% ellipse that are within 25 of its chi-square. But it's never more than the `offset_sigma` that was given.
- If the position is exactly on the landmark of a lone sighting, its wholly unknown offset has a sigma of 180°.
