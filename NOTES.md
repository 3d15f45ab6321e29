# Notes

## Open questions about the spec
- **How thick is a post?** The rope is measured from the middle of one post to the middle of the next, as if posts were very thin. But a real rope runs out if you keep circling one post, so each full coil also uses one square of rope.
- **Does the stake catch the rope?** The rope is tied to a ring that turns, so circling the stake on a straight rope winds nothing. If the rope comes back past the stake from another post, the stake catches it like any post.

## Rules that must always hold
1. The rope catches on a post, and comes loose from it, just where a real one would, even when posts line up. It never passes through a post.
2. Walking back the way I came gives me back exactly the rope that I used.
3. The goat never gets farther than her rope lets her, and never stands on anything that's in the way.
4. A step is refused only when the rope is too short or something is in the way, and I can see which without reading.
5. Taking back a step puts everything as it was before that step.
6. Every paddock can be finished, wherever I've wandered.
