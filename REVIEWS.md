# Reviews

## 2027-01-06, at 78ace5f
**No bug in play was found.** One small arrow disagrees with NOTES.md, though the ticket allows it.

### What I tried
All of it was in the built program, on a pseudo-terminal. Looks were judged from captured cells, and not in a real font.

- All 11,355 unfinished positions of the ten paddocks at 80 by 24, against a model of my own with real angles. The bar, every arrow and the posts to blame agreed, and so did the reason shown for 2,406 refusals. By that model, every position can be finished.
- The dots and the hearts' timer: skipping, restarting, finishing twice, walking on after the last bite, and taking that bite back and biting again, slowly and in one burst of keys. The last bite of the tenth paddock was also taken back after the trophy had shrunk.
- About 3,200 arrows, in random positions at ten sizes from 160 by 48 to 360 by 101. Each one without clover or red in its square was at least a third of a square long, and pointed the right way.
- Hints and refusals in true color, 256 colors, 16 and none, and resizing from 0 by 0 to 600 by 200 while they showed.
- 10,000 steps and as many Backspaces, pasted text, bytes that aren't UTF-8, both encodings of the arrow keys, Ctrl-H and a capital N.
- The slowest hint began to draw after 4 ms at 80 by 24, and after 23 ms at 500 by 140.

### Where the program and NOTES.md disagree
- **Input:** at 225 by 65, N twice, ↓↓→→→→→→ (the last step is refused), and H.
- **Right answer:** by NOTES.md, the ← on (8, 5) is a drawing at least a third as long as its square, or else a character.
- **What it did:** it drew an arrow 5 pixels long in a square of 17. It's easy to read, and the ticket lets an arrow beside red stay small, so no player is hurt.

### Known gaps, for the owner to decide
1. **A step can be refused while the bar shows more than a step of rope.** In the fifth paddock, ↓→→→, then ↓↓←←↑↑→→ three times, then ↓↓. The last step is refused with 1.39 squares left, since it would complete a coil. That follows the settled rule that a coil costs a square all at once. It happens in no other paddock.
2. **A post can go unmarked while the arrows lead her back around it.** In the fifth paddock, ↑→→→↓↓←←↑↑→→↓↓←← and H twice leave the post at (5, 3) with no glow, though the rope is coiled on it. This is an open question in NOTES.md.
3. **Backspace can take away a dot that she has earned.** ↑→→↓→→ and Backspace empty the first dot. In the tenth paddock that's so even after the trophy has shrunk. Biting again refills it. This is the other open question.
4. **At 40 by 10, the post to blame can be off the screen.** In the fourth paddock, ↑↑→→→→↓↓↓↓ and H show the first arrow, but only two pixels of the glow. The tenth paddock opens with no clover in view. Of a hint, only the first arrow is promised at that size.

## 2027-01-07, at bd74a5e
**No bug was found.** This looked where the review above didn't: at the rope as it's drawn, small screens, and the terminal itself.

### What I tried
All of it was in the built program, on a pseudo-terminal or in tmux. Looks were judged from images of the captured cells, and not in a real font.

- Every way that the rope can lie in the ten paddocks, 1,873 in all, at 80 by 24 with no colors. I looked for different ropes that give the same picture, and found two pairs (gap 1).
- 2,472 refusals at 40 by 10, 80 by 23 and 30 by 50: all those of nine paddocks, and 150 of the fifth's at each size. Red was always in view. With no colors the picture always changed, and the bar had crosses just when the rope was too short.
- The whole game, by pressing only H and the lit arrow's key, at 40 by 10, 80 by 23 and 120 by 30. Each paddock took its fewest steps, and all ten dots filled.
- Q, Ctrl-C, SIGTERM, SIGHUP, SIGINT and SIGQUIT, which all put the terminal back. Also closing the terminal, starting with none, and Ctrl-Z during the hearts, with a resize before `fg`.
- TERM unset, `dumb`, `vt100`, `linux` and `screen`, and LANG=C. Esc, function keys and keypad keys, whose codes end in letters that the game uses, were never taken for those letters.
- A key held for ten seconds at 320 by 90, a terminal that stops reading for six seconds, resizing all through the hearts, and a minute of tugging. There was no lag, the hearts kept their time, and memory didn't grow.
- 48,000 random keys among resizes down to 1 by 1, with no crash.

### Known gaps, for the owner to decide
1. **One more coil can leave the picture as it was.** At 80 by 24 in the fifth paddock, go ↑→→→↓↓←←↓↓→→↑↑←←↓↓→, and then →↑↑←←↓↓→. That winds another turn on the post at (5, 5), and the bar goes from one square to empty, but the paddock is drawn just the same, in color too. The other pair is on the same post.
2. **At 40 by 10, the small trophy is out of view when the game ends.** Following the hints finishes the tenth paddock at (0, 0), so after the three seconds only the dot shows that she has won. NOTES.md allows this.
3. **An arrow key does nothing while Shift, Ctrl or Alt is held.** A child who leans on one of those gets no step and no red. No rule covers it.
