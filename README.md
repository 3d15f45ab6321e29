# Goat on a Rope

A puzzle for children, in the terminal. Walk the goat to all of her clover. Her rope catches on the posts that she goes around, so the trick is to find which side of each to pass. There are ten paddocks, each a little harder than the last.

    stet build
    tmp/main

| Key | What it does |
|-|-|
| Arrows | Walk one square, even with Shift, Ctrl or Alt held |
| H | Show the next three steps, then all of them to the next bite, then none |
| Backspace, Ctrl-H | Take back a step |
| R | Start this paddock again |
| N, P | Go to the next or the previous paddock |
| Q | Quit |

The bar at the top is the rope that she has left. If the rope is too short for a step, she tugs at it, and the rope and the bar turn red. If a post, a pond or the fence is in the way, that gets a red box instead. Her rope can pass over a pond, but she can't.

Each full coil around a post or the stake uses a square of rope, and puts a bead on that post. Count them to see whether she's winding or unwinding.

If she's stuck, press H, which lights up when the rope is red. Arrows show the shortest way to finish, and the lit one is the key to press next. A violet glow marks each post that the rope has to come off, or unwind from by more than half a turn. The arrows are used up as she follows them, and go if she steps another way.

The dots at the bottom are the ten paddocks. One fills when she finishes it, and the one that she's in has brackets, as in `●○[○]○○○○○○○`. Nothing is saved, so they start empty each time.

It's best in color, in a terminal of at least 80 by 24. In a smaller one, the view follows the goat, so clover, a marked post and the small trophy may be out of view. With no colors, posts are outlines or have a gap around them, and a rope that's too short is thick.

## What's proved
These hold however she walks. The first five hold for any layout of posts too, and not just in the ten paddocks. All are about what the game works out. Reading the keys, the timers and drawing the screen are only tested.

- The rope catches on a post, coils and comes loose just where a thin, taut rope would, even when posts line up. It never runs through a post or sweeps across one.
- The rope that's paid out is its straight stretches, each rounded down to a millionth of a square, and one square for each full coil. The slack is all the rest.
- Retracing a walk is never refused, and leaves the rope and the slack exactly as they were.
- The goat is never on a post or in a pond, and the rope that's paid out is never more than she has.
- A step is refused just when the fence, a post or a pond is in the way, or the rope would be too short, counting its coils. A refused step leaves the goat's square, the rope and the clover as they were. Any other moves her one square, and she eats just the clover that's there.
- The reason given for a refusal is the true one for where she stands. Waiting doesn't change it, and a step that's taken or taken back clears it.
- Taking back a step puts the goat, the way she faces, the rope, the clover, the hint and the dots as they were. So taking back the bite that filled a dot empties it again. Restarting or changing the paddock starts it afresh.
- Asking for a hint changes nothing but the hint. It has up to three steps at first, then all of them, then none. A refused step leaves it as it is, and walking any way but the hint's clears it.
- A hint is never out of date. Its steps and its posts are the ones that she'd get by asking where she stands now, and its first step is never refused. It's only tested that hints lead to the clover, take the shortest way, stop at the next bite and blame the right posts.
- No paddock counts as finished when the game opens. Eating a paddock's last clover makes it count, and no other step forward changes which ones do. Nor does skipping, restarting, waiting or going on to the next paddock.
- The bar's length is in proportion to the slack, rounded up to an eighth of a character. It's empty only when there's no slack.

The proofs don't rule out a crash or a hang, except that moving the rope never loops forever. What a thin, taut rope does is set out in src/sweep.stet, which is proved to allow only one rope after each step. That a real rope does the same is checked by the first test below.

## What's tested
- In all ten paddocks, for every step from every way that the rope can lie, the rope goes around the posts as a real one would, by a separate model. The same is tried on random walks among random posts.
- Every paddock has at least two patches of clover, and can be finished from its start. Since any walk can be retraced, it can be finished wherever she has wandered.
- From every position that each paddock can get into, the way finishes it in the fewest steps, with ties broken in the order up, down, left, right, by a separate model. The hint runs to the next bite, and blames just the right posts. Random play checks that the other arrows stay as one is used up.
- In each of those positions, and after each refusal there, every arrow and mark shows at 80 by 24, and the first arrow does at 40 by 10. They leave the goat, most of the clover and the red in view, but for one character where a red rope fills an arrow's square.
- From 160 by 48 up, every arrow that doesn't share its square with clover or red is at least a third of a square long, points the right way, and leaves the goat and the red in view. That's tried where she reaches farthest into the next square, and after random walks at random sizes.
- In random play, the dots on the screen are filled and marked as a separate model says. All ten show at 40 by 10.
- The built program shows the slowest hint within a tenth of a second. Finding it takes about 3 ms.
- Every paddock after the first is a puzzle. It has a patch of clover where a walk that's at most four steps longer than the best one runs out of rope, just because it passes a post on the wrong side.
- All through the solution of each paddock, at three sizes of screen, the goat, the posts, the ponds and the uneaten clover are drawn in their own squares and no others. The rope's line passes on the right side of each post, however the rope lies.
- In each paddock, finished or not, and however the rope lies, every refused step puts red on the rope or around what's in the way, and nowhere else in the paddock. What's marked can be seen. Once the last paddock's trophy has shrunk, it hides nothing.
- In true color, 256 colors and 16, that red is red, nothing else looks like it, and what's in the paddock stands out from the grass. A hint's colors aren't those of the rope or the clover's leaves. This goes by xterm's colors, which a terminal's theme may change.
- With no colors at 80 by 24, however the rope lies, after each refusal and with a hint or without, every post and the stake is a shape of its own on the screen. The rope shows on the side that it passes, and is thicker when it's too short. Neither the rope nor a post runs into the goat, though one outline can cover the tip of her tail as she backs from the fence. A hint's mark is shaded. The same is tried at random larger sizes.
- In those same cases, with colors and with none, the beads that can be counted on each post are the rope's coils there.
- What each key does, however a terminal sends it and whatever is held with an arrow. Also the way the goat is drawn facing, the bar on the screen, when the help's H is lit, and the move to the next paddock.

## What's checked as it runs
That each paddock's picture is well formed, with the goat beside her stake, is checked when the program is built. That she may stand where she starts is checked when the paddock opens. That there's a way to finish, and that none of a hint's later steps is refused, is checked whenever one is worked out.
