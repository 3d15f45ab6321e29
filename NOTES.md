# Notes

## Open questions about the spec
None.

## Rules that must always hold
1. The rope catches on a post, and comes loose from it, just where a real one would, even when posts line up. It never passes through a post.
2. Walking back the way I came gives me back exactly the rope that I used.
3. The goat never gets farther than her rope lets her, and never stands on anything that's in the way.
4. A step is refused only when the rope is too short or something is in the way, and I can see which without reading.
5. Taking back a step puts everything as it was before that step.
6. Every paddock can be finished, wherever I've wandered.
7. Every paddock after the first is a puzzle. It has clover that I reach if I pass a post on one side, and can't reach by a walk that's nearly as short but passes on the other.
8. Wherever I've wandered, following the hints is never refused, and finishes the paddock in the fewest steps possible from there.
9. The arrows that I see are always the right ones for where the goat stands now.
10. Asking for a hint never changes the goat's square, her rope, the clover or which steps are allowed.
11. The game can be played with no colors.
12. A dot is filled only for a paddock that I've finished.
13. Skipping between paddocks or restarting one never fills or empties a dot.
14. Exactly one dot is marked, and it's the paddock that I'm in.
15. Holding Shift, Ctrl or Alt never changes what an arrow key does.
16. From 80 by 24 up, however the rope lies, I can make out every post and the stake, even with no colors.
17. From 80 by 24 up, the coils that I count on a post are the ones that the rope has there now.

## Other rules
- Every paddock is 13 squares by 7, whatever the terminal, so resizing never changes a puzzle. The squares grow to fill the screen, and a hedge fills what's left if they'd be stretched by more than a third.
- The first paddock has no post, since it only teaches walking. Every paddock has two or three patches of clover.
- The rope is measured from the middle of one post to the middle of the next. A full coil also uses one square of rope, all at once, on the step that completes it, even if that refuses a step with more than a square on the bar.
- The rope is tied to a ring that turns, so circling the stake on a straight rope winds nothing. If the rope comes back past the stake from another post, the stake catches it like any post.
- The goat steps over her own rope. The stake is in her way like a post.
- A step that uses the very last of the rope is allowed.
- If something is in the way and the rope is too short as well, it's the thing in the way that's shown.
- When the fence is in the way, only the piece in front of her is marked. It has a dark gap at each end, and she stands back from it, so that it shows with no colors.
- She doesn't rock back from what's in her way if a post is right behind her. At the bottom fence she then doesn't stand back either.
- The reason for a refusal stays on the screen until the next step or Backspace. A refused step isn't one that Backspace takes back.
- Taking back a step turns her to face the way that she did. She stands calmly then, even if she was chewing or had just been stopped.
- Clover that she has eaten stays eaten when she walks back, but returns if the step is taken back.
- Backspace goes back as far as the start of the paddock. R, N and P can't be taken back.
- A finished paddock shows hearts for three seconds, and then the next one starts. Taking back the last bite in that time keeps her there. The last paddock stays, and N goes from it to the first. It shows a large trophy with its hearts. After the three seconds the hearts go, and the trophy shrinks to a square on the right that she and her rope can't reach, which may be out of view on a small screen. She can walk on in a finished paddock, and whatever refuses a step there is drawn in front of the hearts and the trophy.
- An arrow walks with Meta or Super held too, since some terminals report Alt as that.
- With 256 colors or 16, the grass is one plain green.
- Nothing is saved, so the game always opens at the first paddock.

### Posts
- The rope is drawn clear of every post, on the side that it passes, and no thicker where it's coiled. Only the goat and a red box hide it there, and for a moment a heart or the trophy.
- With no colors, a post is a thin outline and the stake a double one. From 160 by 48 up they're a disc and a ring, with a gap around them. They're in front of the hearts and the trophy then.
- With no colors, the rope stops just short of the stake and of the goat, so at 80 by 24 none of it may show while she's beside the stake. A rope that's too short is a thick band.
- A post or the stake has a bead for each full coil, in the rope's plain color even while the rope is red. They fill two rows of two, from the top left. A bead is a ●, and from 160 by 48 up a square in a dark tray.
- Beads show in front of a refusal, a hint's mark and the hearts, and never hide the goat, clover or an arrow. A loop with no bead isn't a full coil.

### Dots
- There's a dot for each paddock, in order, and all are empty when the game opens.
- A dot fills the moment she eats that paddock's last clover, with hints or without. It stays filled when the next paddock starts, and when she comes back, though the paddock itself starts afresh.
- Taking back the last bite empties the dot, unless an earlier visit had filled it.
- The marked dot is in brackets, and still shows whether it's filled. None of that needs colors.
- At 40 columns all ten dots show, and so does the help's H. The whole key help fits 80 columns.

### Hints
- The way is the shortest walk that eats all the remaining clover, from where she stands and as her rope lies. Between equal walks, the first step that differs decides, in the order up, down, left, right.
- H shows the way's next three steps, or fewer if the next bite comes sooner. If the arrows stop short of that bite, H extends them to it. If they reach it, H hides them. In a finished paddock H does nothing. It answers within a tenth of a second.
- Each step is an arrow on the square that it leads to, pointing like the key to press, and the first stands out. Where the way enters a square twice, the earlier arrow shows. No arrow covers the goat, and clover under one is still plainly clover.
- An arrow is a character on a dark plate, and the first has a larger plate that's lit. It moves aside within its square for the red, the goat and the rope around a post, and may then be half over the square's edge. Where a red rope fills the square, it may take one character of the rope's red edge.
- From 160 by 48 up, an arrow is a drawing on its plate, at least a third as long as its square is in that direction. It's still a character on clover. One that shares its square with a refusal's red may be small, as a drawing or as a character.
- While arrows show, a post or the stake is marked just if the rope is bent around it now, and either comes off it on the way to that bite, or by that bite has unwound from it by more than half a turn. That's measured at the bite, and exactly half isn't enough. Coming off counts even if the rope catches there again, and just straightening against the post doesn't. The mark is a violet glow, which is shading with no colors. A rope that runs straight past a post isn't bent around it, unless it's coiled there.
- Taking the first arrow's step uses that arrow up, and no new ones come. Any other step clears the hint, as do R, N and P. A refused step leaves it as it is.
- H leaves a refusal's red as it is, and the red is drawn in front.
- Taking back a step brings back the hint as it was before that step, or none if there was none. Backspace never takes back an H.
- The H in the key help lights up while the rope is red and a hint could be shown but isn't.
- Arrows and marks are never red, and can't be taken for rope, clover or a refusal. They can be made out at 80 by 24 with any number of colors, or none. At 40 by 10 the first arrow is in view.
