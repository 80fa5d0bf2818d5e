# Reviews

## 2027-01-08, of commit 71a8be0 (the whistle)

I found two bugs, both in the page. I saw none of SPEC.md's three rules broken.

### Bugs

**1. W does nothing while the rider canters by keyboard.**

- **Input:** At 1280x800, press N. Hold Shift and the left arrow to canter, and press W with those still down.
- **Right answer:** The pair is called. README.md says that the arrows canter with Shift and that W whistles for the watched nest, and makes no exception. A finger that's cantering can whistle.
- **What happened:** Nothing. A second later, the caption said "She is 55 m out, has 5 and wants 8" and "He is 44 m out, has 4 and wants 6". With Shift let go, the same W called both. P, N, L and Escape are ignored in the same way, so the ride doesn't pause either.

**2. In a small upright window, the meadow jumps and every flight line vanishes, again and again.**

- **Input:** Open the page at 353x520, and touch nothing. Compare the pictures at 19.9 and 20.1 seconds.
- **Right answer:** The horizon and the barns stay put, and the lines fade as usual, since the window hasn't changed.
- **What happened:** As "991 eaten" became "1,013 eaten", that count dropped to a row of its own. The horizon and barns jumped down by about 6 pixels, and all the blue lines were gone at once. The row then came and went at 23, 23.5, 24 and 24.5 seconds, and 40 times in the first five minutes.
- It takes a width at which the counts only just fit, so a phone with another font may show it at another width. Here the row changed once in five minutes at 344x500, and never at 360x520 or 360x560.

### For the owner to decide

These look deliberate, but each gets in the way of a good look at the pair.

1. **Should parents on eggs come when they still have food?** The ticket's case 3, where both come off their eggs within a second, hardly ever happens in a real ride, since a sitter usually has food that it can't hand over yet. I looked each dry second of the first seven minutes at every nest with both parents on eggs. Of 363 such moments, both had empty beaks in 12, one in 57, and neither in 294. The caption gives no sign of it. At 1280x800, wait 42 seconds, watch White barn's nest 34, and press W. Both are still "sitting at the nest" six seconds later.
2. **Should the caption hide the horse and the called pair?** A mouse can't reach the Whistle button without leading the horse behind the caption. At 1280x800, I moved to the button at second 240, clicked, and left the mouse there. The horse stood out of sight, and in the call's last 15 seconds, the caption was over a parent's tag in 47 of 60 looks. On an upright phone, it also covers the red barn's door.
3. **Should the rain outrank the whistle?** A brooding mother doesn't come, which keeps the older rule for showers. The ticket says that a sitter comes out even off its eggs, and doesn't mention rain.

### What I tried that held

- Twelve random rides of 25 minutes, with whistles, skips, changes of nest and changes of window. Nothing panicked, the four counts always added up, and only the watched pair was ever called.
- Calls to a horse in each corner, at the near edge and against each barn, in four shapes of window. A bird that had come within 10 m stayed there.
- A call across a pause, a hidden tab and a lost GPU, and a whistle at night.
- Three minutes' rest after ten of cantering along an edge, in a corner, row by row and around a barn, in three shapes of window. The grass always recovered.
- A shower with the horse far from the red barn, in windows up to four times as wide as they're tall. Every mother who was needed was home in under 24 seconds.
- Escape in the help, Caps Lock's W, letting go of a canter over a button, and dark mode. In a slit of 700x160, the caption lies over the buttons, much as README.md warns.

All the pictures came from a GPU that's drawn in software. I had no real one, and no phone.
