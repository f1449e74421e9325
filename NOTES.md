# Notes

## Open questions
- **What if dropping any of several observations resolves a conflict?** Three ranges with one blunder are like that, since any two of them agree. Picking one would be a guess, so the verdict is `disputed`, nothing is rejected, and each position names the observation that it leaves out.
- **What is "used" when there's no position?** An observation is rejected only when it's singled out as the cause of a conflict. All the others are listed as used, whatever the verdict.
- **Where is an angle measured?** At the unknown point, between two landmarks, as with a sextant. An angle that's turned at a landmark can be given as a bearing from it.

## Rules that must always hold
1. If my measurements are as good as I said, one of the positions is where I am, and its ellipse holds me about as often as it promises.
2. When mirror-image positions fit equally well, I get both.
3. With too few independent observations, I'm told so, and get no position.
4. Each of my observations is listed exactly once, as used or rejected, and has a residual at every position.
5. Bearings a full turn apart mean the same thing.
6. I never get a position that its observations contradict, and none of them is rejected unless that resolves a conflict.
