# Notes

## Rules that must always hold
1. The rope catches on a post, and comes loose from it, just where a real one would, even when posts line up. It never passes through a post.
2. Walking back the way I came gives me back exactly the rope that I used.
3. The goat never gets farther than her rope lets her, and never stands on anything that's in the way.
4. A step is refused only when the rope is too short or something is in the way, and I can see which without reading.
5. Taking back a step puts everything as it was before that step: the goat, the way she faces, her rope, the clover, the hint and the dots. She stands calmly then, even if she was chewing or had just been stopped.
6. Every paddock can be finished. Wherever I've wandered, following the hints is never refused, and finishes it in the fewest steps possible from there.
7. Every paddock after the first is a puzzle. It has clover that I reach if I pass a post on one side, and can't reach by a walk that's nearly as short but passes on the other.
8. The arrows that I see are always the right ones for where the goat stands now.
9. Asking for a hint never changes the goat's square, her rope, the clover, a refusal's red or which steps are allowed.
10. A paddock's dot is filled only if I've finished it. It fills at the last bite, with hints or without, and skipping between paddocks or restarting one never fills or empties a dot. Exactly one dot is marked, and it's the paddock that I'm in.
11. Holding Shift, Ctrl or Alt never changes what an arrow key does. Nor does Meta or Super, since some terminals report Alt as that.
12. The game can be played with no colors. From 80 by 24 up, with colors or without and however the rope lies, I can make out every post and the stake. There's one exception: in color, a heart or the large trophy may pass over a post for a moment.
13. From 80 by 24 up, the beads that I count on a post or the stake are the full coils that the rope has there now. They show in front of a refusal, a hint's glow and the hearts, and never hide the goat, clover or an arrow.

## Other rules

### Walking
- Every paddock is 13 squares by 7, whatever the terminal, so resizing never changes a puzzle. Each has two or three patches of clover. The first has no post, since it only teaches walking.
- The rope is measured from the middle of one post to the middle of the next, and a step may use the very last of it. A coil takes its square of rope all at once, on the step that completes it, even if that refuses a step with more than a square on the bar.
- The rope is tied to a ring that turns, so circling the stake on a straight rope winds nothing. If the rope comes back past the stake from another post, the stake catches it like any post.
- The goat steps over her own rope. The stake is in her way like a post.
- Clover that she has eaten stays eaten when she walks back.
- Backspace takes back only steps that she took, as far as the start of the paddock. It never takes back a refused step, H, R, N or P. A paddock starts afresh whenever she comes to it.

### Refusals
- If something is in the way and the rope is too short as well, it's the thing in the way that's shown. The reason stays on the screen until the next step or Backspace.
- At the fence, only the piece in front of her is marked. It has a dark gap at each end, and she stands back from it, so that it shows with no colors.
- She doesn't rock back from what's in her way if a post is right behind her. At the bottom fence she then doesn't stand back either.

### Finishing
- A finished paddock shows hearts for three seconds, and then the next one starts. Taking back the last bite in that time keeps her there. It also empties the dot, unless an earlier visit had filled it.
- The last paddock stays, and N goes from it to the first. It shows a large trophy with its hearts. After the three seconds the hearts go, and the trophy shrinks to a square on the right that she and her rope can't reach.
- She can walk on in a finished paddock, and whatever refuses a step there is drawn in front of the hearts and the trophy.

### Hints
- The way is the shortest walk that eats all the remaining clover, from where she stands and as her rope lies. Between equal walks, the first step that differs decides, in the order up, down, left, right.
- Arrows never go past the next bite, and H hides them if they already reach it. In a finished paddock H does nothing. It answers within a tenth of a second.
- No new arrows come as she uses them up. R, N and P clear the hint, and a refused step leaves it as it is.
- The H in the key help is lit only while the rope is red and a hint could be shown but isn't.
- While arrows show, a post or the stake glows just if the rope is bent around it now, and either comes off it on the way to the next bite, or at that bite has unwound from it by more than half a turn. Exactly half isn't enough. Coming off counts even if the rope catches there again, and just straightening against the post doesn't. A rope that runs straight past a post isn't bent around it, unless it's coiled there.
- Each step is an arrow on the square that it leads to, pointing like the key to press. Where the way enters a square twice, the earlier arrow shows. No arrow covers the goat, and clover under one is still plainly clover.
- An arrow is a character on a dark plate, and the first has a larger plate that's lit. It moves aside within its square for the red, the goat and the rope around a post, and may then be half over the square's edge. A refusal's red is drawn in front of it, but where a red rope fills the square, it may take one character of the rope's red edge.
- From 160 by 48 up, an arrow is a drawing on its plate, at least a third as long as its square is in that direction. It's still a character on clover. One that shares its square with a refusal's red may be small, as a drawing or as a character.
- Arrows and glows are never red, and can't be taken for rope, clover or a refusal. They can be made out at 80 by 24 with any number of colors, or none, where a glow is shading.

### The screen
- The squares grow to fill the screen, and a hedge fills what's left if they'd be stretched by more than a third. With 256 colors or 16, the grass is one plain green.
- The whole key help fits 80 columns. At 40 by 10, all ten dots, the help's H and a hint's first arrow are in view.
- The rope is drawn clear of every post, on the side that it passes, and no thicker where it's coiled. Only the goat and a red box hide it there, and for a moment a heart or the trophy.
- Beads fill two rows of two, from the top left, in the rope's plain color even while the rope is red. A bead is a ●, and from 160 by 48 up a square in a dark tray.
- With no colors, a post is a thin outline and the stake a double one. From 160 by 48 up they're a disc and a ring, with a gap around them. The rope stops just short of the stake and of the goat, so at 80 by 24 none of it may show while she's beside the stake.
