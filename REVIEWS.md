# Reviews

## 2027-01-08, of commit 71a8be0 (the whistle)

I found two bugs, both in the page. I saw none of SPEC.md's three rules broken.

### Bugs

**1. W does nothing while the rider canters by keyboard.**

- **Input:** At 1280x800, press N. Hold Shift and the left arrow to canter, and press W with those still down.
- **Right answer:** The pair is called. README.md says that the arrows canter with Shift and that W whistles for the watched nest, and makes no exception. A finger that's cantering can whistle.
- **What happened:** Nothing. A second later, the caption said "She is 55 m out, has 5 and wants 8" and "He is 44 m out, has 4 and wants 6". With Shift let go, the same W called both. P, N, L and Escape are ignored in the same way, so the ride doesn't pause either.

**2. In a small upright window, the meadow jumps and every flight line vanishes, again and again.**

- **Input:** Open the page at 353x520, and touch nothing. Compare the pictures at 19.9 and 20.1 seconds.
- **Right answer:** The horizon and the barns stay put, and the lines fade as usual, since the window hasn't changed.
- **What happened:** As "991 eaten" became "1,013 eaten", that count dropped to a row of its own. The horizon and barns jumped down by about 6 pixels, and all the blue lines were gone at once. The row then came and went at 23, 23.5, 24 and 24.5 seconds, and 40 times in the first five minutes.
- It takes a width at which the counts only just fit, so a phone with another font may show it at another width. Here the row changed once in five minutes at 344x500, and never at 360x520 or 360x560.

### For the owner to decide

These look deliberate, but each gets in the way of a good look at the pair.

1. **Should parents on eggs come when they still have food?** The ticket's case 3, where both come off their eggs within a second, hardly ever happens in a real ride, since a sitter usually has food that it can't hand over yet. I looked each dry second of the first seven minutes at every nest with both parents on eggs. Of 363 such moments, both had empty beaks in 12, one in 57, and neither in 294. The caption gives no sign of it. At 1280x800, wait 42 seconds, watch White barn's nest 34, and press W. Both are still "sitting at the nest" six seconds later.
2. **Should the caption hide the horse and the called pair?** A mouse can't reach the Whistle button without leading the horse behind the caption. At 1280x800, I moved to the button at second 240, clicked, and left the mouse there. The horse stood out of sight, and in the call's last 15 seconds, the caption was over a parent's tag in 47 of 60 looks. On an upright phone, it also covers the red barn's door.
3. **Should the rain outrank the whistle?** A brooding mother doesn't come, which keeps the older rule for showers. The ticket says that a sitter comes out even off its eggs, and doesn't mention rain.

### What I tried that held

- Twelve random rides of 25 minutes, with whistles, skips, changes of nest and changes of window. Nothing panicked, the four counts always added up, and only the watched pair was ever called.
- Calls to a horse in each corner, at the near edge and against each barn, in four shapes of window. A bird that had come within 10 m stayed there.
- A call across a pause, a hidden tab and a lost GPU, and a whistle at night.
- Three minutes' rest after ten of cantering along an edge, in a corner, row by row and around a barn, in three shapes of window. The grass always recovered.
- A shower with the horse far from the red barn, in windows up to four times as wide as they're tall. Every mother who was needed was home in under 24 seconds.
- Escape in the help, Caps Lock's W, letting go of a canter over a button, and dark mode. In a slit of 700x160, the caption lies over the buttons, much as README.md warns.

All the pictures came from a GPU that's drawn in software. I had no real one, and no phone.

## 2027-01-08, of commit 8b42e97 (a second look at the same code)

I looked where the review above didn't, and found three more bugs, all in the page. Its own two are still open. I saw none of SPEC.md's three rules broken.

### Bugs

**1. A called parent's mark hides the horse and rider for as long as they trot across the window.**

- **Input:** At 1280x800, press N and put the mouse at (1250, 250). After 12 seconds, press W. Three seconds later, move the mouse to (20, 380). Look 5, 8, 11 and 14 seconds after that.
- **Right answer:** The horse is in plain view, with a parent on each side. The ticket has them skim the grass "beside it", for a good look, and the horse is what the user steers. README.md even has birds fade in the rain so as not to hide it.
- **What happened:** In all four pictures, the father's solid white disc and his tag covered the horse's head and body, and the rider. Little showed but her hat and its hindquarters. With no whistle, the horse was whole in the first picture, which is the one that I compared.
- It's common. I worked out how often a disc lay over the middle of horse and rider, in the last ten seconds of six calls, in a window of this shape. It was 83% of the time when trotting from side to side, 44% with the rider left to herself, and 21% with the horse standing.

**2. A tap on a button is lost if another finger lands on the meadow before it lifts.**

- **Input:** At 390x780, press L twice and N, and wait 21 seconds. Put a finger on Whistle, put a second on the meadow at (100, 300), and lift the first a tenth of a second later. Two thumbs that come down nearly together can do this.
- **Right answer:** The pair is called. README.md gives the reins to the first finger on the meadow, and says that another can press a button. It works if the fingers land in the other order.
- **What happened:** Nobody was called. A second later, the caption said "She is 23 m out, has 1 and wants 4". Without the second finger, it said "She is flying with the horse". A tap on Pause is lost in the same way.

**3. Whistling stops a horse that's being ridden with a held arrow key.**

- **Input:** At 960x600, press N, and hold the left arrow, without Shift. After a second, tap W, and keep the arrow down. A keyboard only repeats the last key that was pressed, so I sent the arrow's repeats up to the W, and none after it. I had no real keyboard to try.
- **Right answer:** The horse rides on while the arrow is held, as it does when a second finger whistles in the ticket's case 7.
- **What happened:** The pair was called, but the horse pulled up in the middle of the meadow, and was still there ten seconds after the W, with the arrow down. With no W, it had reached the red barn by then.

### For the owner to decide

1. **Should a paused picture keep its flight lines when the window changes?** At 960x600, wait 20 seconds, pause, and make the window one pixel wider. Every line vanishes, and going back to 960 doesn't restore them. So a moment can't be paused and then enlarged for a better look.
2. **Should the red ring ever be drawn inside its own bird's white one?** They're drawn at different heights, so a fair target can look as if it breaks the rule about turns. By the places that they're drawn at, the red ring's middle was inside in 1,257 of 111,184 looks at a chase, and all of it in 19. I didn't take a picture of one.
3. **Should the caption's close button stay put on a narrow phone?** At 360x800, press N. As the words wrapped and unwrapped, the button moved 11 times in a minute, by up to 33 pixels, and it's only 26 tall. It didn't move at 375x667, 390x780, 412x915 or 844x390.

### What I tried that held

- Fifty minutes on the page itself. Its memory stayed at about 8 MB, and with over 1,000 fledged from each barn, no sign was too wide for its board in 19 sizes of window. The counts had wrapped at 360x640 by then, though not in ten minutes, so the earlier review's second bug may reach that width on a long visit.
- 1,170 calls to hunters 50 to 62 m off, with the horse standing, trotting, cantering or wandering, in three shapes of window. From ten seconds on, none was over 14 m from it.
- Each arrow held from 900 places, and 4,000 leads by pointer, at both paces in six shapes of meadow. The horse never stuck at a barn or an edge.
- Nine rides of two days each. No chase lasted five seconds, no flight home lasted 15, and every parent roosted. Circling in one corner left up to 2.9% fewer insects alive, where README.md's tested ride keeps within 2%.
- Trotting in the rain along other routes, where at least 84% of the catches were within 12 m. A trot's track and a canter's both lasted 20 seconds, by day and by night.
- Rings ridden at 72 places. The nearest barn was fed soonest at all but one, where two barns were 39 and 41 m off.
- Holding Enter on a button, keys and scrolling in the help, letting go of the mouse behind the help, steering with a finger held on a button, and 150 random steps.
- Pictures of dusk, dawn, the flock going south, and phones as narrow as 280 pixels. Windows as small as 1x1 caused no error.

The GPU was again drawn in software, and the fingers were Chromium's simulated ones.
