# Reviews

## 2027-01-06, at 78ace5f
**No bug in play was found.** One small arrow disagrees with NOTES.md, though the ticket allows it.

### What I tried
All of it was in the built program, on a pseudo-terminal. Looks were judged from captured cells, and not in a real font.

- All 11,355 unfinished positions of the ten paddocks at 80 by 24, against a model of my own with real angles. The bar, every arrow and the posts to blame agreed, and so did the reason shown for 2,406 refusals. By that model, every position can be finished.
- The dots and the hearts' timer: skipping, restarting, finishing twice, walking on after the last bite, and taking that bite back and biting again, slowly and in one burst of keys. The last bite of the tenth paddock was also taken back after the trophy had shrunk.
- About 3,200 arrows, in random positions at ten sizes from 160 by 48 to 360 by 101. Each one without clover or red in its square was at least a third of a square long, and pointed the right way.
- Hints and refusals in true color, 256 colors, 16 and none, and resizing from 0 by 0 to 600 by 200 while they showed.
- 10,000 steps and as many Backspaces, pasted text, bytes that aren't UTF-8, both encodings of the arrow keys, Ctrl-H and a capital N.
- The slowest hint began to draw after 4 ms at 80 by 24, and after 23 ms at 500 by 140.

### Where the program and NOTES.md disagree
- **Input:** at 225 by 65, N twice, ↓↓→→→→→→ (the last step is refused), and H.
- **Right answer:** by NOTES.md, the ← on (8, 5) is a drawing at least a third as long as its square, or else a character.
- **What it did:** it drew an arrow 5 pixels long in a square of 17. It's easy to read, and the ticket lets an arrow beside red stay small, so no player is hurt.

### Known gaps, for the owner to decide
1. **A step can be refused while the bar shows more than a step of rope.** In the fifth paddock, ↓→→→, then ↓↓←←↑↑→→ three times, then ↓↓. The last step is refused with 1.39 squares left, since it would complete a coil. That follows the settled rule that a coil costs a square all at once. It happens in no other paddock.
2. **A post can go unmarked while the arrows lead her back around it.** In the fifth paddock, ↑→→→↓↓←←↑↑→→↓↓←← and H twice leave the post at (5, 3) with no glow, though the rope is coiled on it. This is an open question in NOTES.md.
3. **Backspace can take away a dot that she has earned.** ↑→→↓→→ and Backspace empty the first dot. In the tenth paddock that's so even after the trophy has shrunk. Biting again refills it. This is the other open question.
4. **At 40 by 10, the post to blame can be off the screen.** In the fourth paddock, ↑↑→→→→↓↓↓↓ and H show the first arrow, but only two pixels of the glow. The tenth paddock opens with no clover in view. Of a hint, only the first arrow is promised at that size.
