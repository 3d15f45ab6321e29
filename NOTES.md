# Notes

## Open questions about the spec
- **How thick is a post?** The rope is measured from the middle of one post to the middle of the next, as if posts were very thin. But a real rope runs out if you keep circling one post, so each full coil also uses one square of rope. That's charged all at once, on the step that completes the coil, which can be refused even though it takes her nearer the post. Only the fifth paddock has rope enough for a coil to matter. Charging for each bend by its angle would be smoother, but would change how far she reaches around every post.
- **Does the stake catch the rope?** The rope is tied to a ring that turns, so circling the stake on a straight rope winds nothing. If the rope comes back past the stake from another post, the stake catches it like any post.
- **Must every paddock have a trick?** The first has no post, since it only teaches walking and how far a rope goes.
- **Does it have to work with no colors?** It's playable, but the trophy then hides the goat and a refusal's mark, if she walks in front of it.
- **How many patches are a few?** Every paddock has two or three.

## Rules that must always hold
1. The rope catches on a post, and comes loose from it, just where a real one would, even when posts line up. It never passes through a post.
2. Walking back the way I came gives me back exactly the rope that I used.
3. The goat never gets farther than her rope lets her, and never stands on anything that's in the way.
4. A step is refused only when the rope is too short or something is in the way, and I can see which without reading.
5. Taking back a step puts everything as it was before that step.
6. Every paddock can be finished, wherever I've wandered.
7. Every paddock after the first is a puzzle. It has clover that I reach if I pass a post on one side, and can't reach by a walk that's nearly as short but passes on the other.

## Other rules
- Every paddock is 13 squares by 7, whatever the terminal, so resizing never changes a puzzle. The squares grow to fill the screen, and a hedge fills what's left if they'd be stretched by more than a third.
- The goat steps over her own rope. The stake is in her way like a post.
- A step that uses the very last of the rope is allowed.
- If something is in the way and the rope is too short as well, it's the thing in the way that's shown.
- The reason for a refusal stays on the screen until the next step or Backspace. A refused step isn't one that Backspace takes back.
- Taking back a step turns her to face the way that she did. She stands calmly then, even if she was chewing or had just been stopped.
- Clover that she has eaten stays eaten when she walks back, but returns if the step is taken back.
- Backspace goes back as far as the start of the paddock. R, N and P can't be taken back.
- A finished paddock shows hearts for three seconds, and then the next one starts. Taking back the last bite in that time keeps her there. The last paddock shows a trophy and stays, and N goes from it to the first. She can walk on in a finished paddock, and whatever refuses a step there is drawn in front of the hearts and the trophy.
- Nothing is saved, so the game always opens at the first paddock.
