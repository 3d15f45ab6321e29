# Goat on a Rope

A puzzle for children, in the terminal. Walk the goat to all of her clover. Her rope catches on the posts that she goes around, so the trick is to find which side of each to pass. There are ten paddocks, each a little harder than the last.

    stet build
    tmp/main

| Key | What it does |
|-|-|
| Arrows | Walk one square |
| Backspace | Take back a step |
| R | Start this paddock again |
| N, P | Go to the next or the previous paddock |
| Q | Quit |

The bar at the top is the rope that she has left. If the rope is too short for a step, she tugs at it, and the rope and the bar turn red. If a post, a pond or the fence is in the way, that gets a red box instead. Her rope can pass over a pond, but she can't.

It's best in color, in a terminal of at least 80 by 24. In a smaller one, the view follows the goat.

## What's proved
- The goat is never on a post or in a pond, and the rope that's paid out is never more than she has.
- A step is refused just when the fence, a post or a pond is in the way, or the rope would be too short, and the rules give that reason. A refused step changes nothing. Any other moves her one square, and she eats just the clover that's there.
- Taking back a step puts the goat, the rope and the clover as they were.

These take the rope's path and its measured length as given, and those are only tested.

## What's tested
- In all ten paddocks, for every step from every way that the rope can lie: the rope goes around the posts as a real one would, by a separate model, and walking back leaves it exactly as it was. The same is tried on random walks among random posts, where its length is checked too.
- Every paddock can be finished. Since every step can be walked back, that holds wherever she has wandered.
- The screen and the keys, including how each refusal looks, and that the rope's line passes on the right side of each post.

That a paddock's picture is well formed is checked when the program is built, and that the goat may stand where she starts is checked when the paddock opens.
