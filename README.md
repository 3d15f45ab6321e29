# Goat on a Rope

Goat on a Rope is a puzzle for children, played in the terminal. A goat is tied to a stake, and you walk her to all of her clover. Her rope catches on the posts that she goes around, so the trick is to find which side of each to pass. There are ten paddocks, each a little harder than the last.

## Build it and play
You need the Stet toolchain. In this folder, the first command builds the game and the second starts it.

    stet build
    tmp/main

To finish the first paddock, press ↑ → → ↓ → →. She eats a patch of clover on the third step and another on the sixth. Hearts then rise over the paddock, and the dots at the bottom left read `[●]○○○○○○○○○`. Three seconds later the second paddock opens, and they read `●[○]○○○○○○○○`.

| Key | What it does |
|-|-|
| Arrows | Walk one square, even with Shift, Ctrl or Alt held |
| H | Show the next three steps, then all of them to the next bite, then none |
| Backspace, Ctrl-H | Take back a step |
| R | Start this paddock again |
| N, P | Go to the next or the previous paddock |
| Q | Quit |

The bar at the top is the rope that she has left. If the rope is too short for a step, she tugs at it, and the rope and the bar turn red. If a post, a pond or the fence is in the way, that gets a red box instead. Her rope can pass over a pond, but she can't.

Each full coil around a post or the stake uses a square of rope, and puts a bead on that post. Count the beads to see whether she's winding or unwinding.

If she's stuck, press H, which lights up when the rope is red. Arrows show the shortest way to finish, and the lit one is the key to press next. A violet glow marks each post that the rope has to come off, or unwind from by more than half a turn. The arrows are used up as she follows them, and go if she steps another way.

The dots are the ten paddocks, in order. One fills when she finishes it, and the one that she's in has brackets. Nothing is saved, so the game always opens at the first paddock, with every dot empty.

The game is best in color, in a terminal of at least 80 by 24. In a smaller one, the view follows the goat, so clover, a glowing post and the last paddock's small trophy may be out of view. With no colors, posts are outlines or have a gap around them, and a rope that's too short is thick.

## What's proved
`stet prove --thorough` shows that these hold however she walks. The first three hold for any layout, and not just for the ten paddocks.

- The rope catches on a post, coils and comes loose just where a thin, taut rope would, even when posts line up. It never passes through a post. What such a rope does is set out in src/sweep.stet.
- Walking back the way she came is never refused, and gives back exactly the rope that she used.
- A step is refused just when the fence, a post or a pond is in the way, or the rope is too short, and the game has the true reason. She never stands on a post or in a pond, or uses more rope than she has.
- Taking back a step puts the goat, the rope, the clover, the hint and the dots as they were.
- A hint is always the one for where she stands now, and its first step is never refused. Asking for one changes nothing else.
- A paddock counts as finished only once she has eaten its last clover. Skipping or restarting never changes which ones count.
- The length worked out for the bar is in proportion to the rope that's left, rounded up to an eighth of a character.

The proofs are about what the game works out, and not about how it reads keys, keeps time or draws. They don't rule out a crash or a hang.

## What's only tested
`stet test --thorough --scripts` runs the tests.

- The rope lies as a separate model of a real rope says, after every step that the ten paddocks allow.
- Every paddock can be finished, and each after the first has clover that she misses by passing a post on the wrong side.
- From every position in the ten paddocks, a hint takes the shortest way, stops at the next bite and marks the right posts. The slowest one shows within a tenth of a second.
- All through each paddock's solution, the goat, the posts, the ponds and the clover are drawn in the right squares.
- The screen shows the beads, the hints and the reason for a refusal, and with no colors each post stands apart. At 80 by 24 that's tried for every way that the rope can lie, and at other sizes for a sample.
- The game can be made out with many colors, few or none. That goes by xterm's colors, which a terminal's theme may change.
- The keys, the timers, the dots and the bar work as this page says, in set cases and in random play.

## Changing it
AGENTS.md says where things are, and NOTES.md has the rules that a change has to keep. To add a paddock, start at the top of src/layouts.stet.
