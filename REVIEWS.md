# Reviews

## 2027-01-08, at 94a1595

I found two small bugs. Neither is in the wheels' arithmetic, and nothing contradicted a claim.

### Bugs, worst first

**1. A reload or Back just after a long drag loses the end of the drag.**

- **Input:** Choose Square at Rest, and open the bench. Drag the Start slider to and fro for about two seconds, which is some 120 moves. Let go at 72, and reload within 0.3 s.
- **Right answer:** Wheel 1 still starts at 72. README.md says that the address holds all the changes while any wheel is changed.
- **What it did:** The wheel came back at 30, a value from earlier in the drag, with no warning. Back and then Forward does the same: 106 came back as 33.
- **How often:** The address was up to about half a second behind the wall. A reload lost the value in 4 of 4 tries at once, 3 of 4 after 0.15 s, 2 of 4 after 0.3 s, and none of 8 after 0.45 s or more. A drag of 30 moves lost nothing. Copy link, and choosing another doodle and going Back, both had the right value.

**2. Choosing the doodle that's on the wall leaves the tolerance beyond the slider's ends.**

- **Input:** On the cat, slide to 40% and press Fewer, for 1 wheel at 47.13%. Choose Cat.
- **Right answer:** 2 wheels at 40%. README.md says that choosing a doodle, "even the one on the wall, starts it with no changes". It and the ticket say that such a doodle has the tolerance "brought within the slider's ends".
- **What it did:** It stayed at 1 wheel and 47.13%. If a wheel is changed first, the same click does give 2 wheels at 40%. At the Fine end, Square stays at 45 wheels and 0.29% in the same way. Nothing is lost, so the owner may prefer to change the rule.

### For the owner to decide

README.md names each of these gaps but the last.

- **More often mounts several wheels,** though the ticket asks for the next one. The ready-made doodles skip early too: the clef goes from 4 to 6, the heart from 8 to 11, and the fish from 21 to 28. At the fish's 28, the page tells of "one wheel fewer", and Fewer can't get there.
- **Fewer can't always get down to one wheel.** It's off at 3 for the zigzag below, and at 4 for one of 20 strokes.
- **Fewer can take off hundreds of wheels, and More can't bring them back.** Open `#84972be9.ABQAFABQAmwAjAAUAMgCbAEEABQBQAJsAXwAFAG4AmwB9AAUAjACbAJsABQ`, a zigzag of 10 strokes, slide to 0.3% and jam wheel 301. Fewer goes from 511 wheels to 287, the jam is gone, and More is off. Those 287 are also closer than all 511, at 0.7% against 0.73%.
- **A doodle that the browser won't store is lost without warning.** With storage full, it showed as "Yours 1" like any other, and was gone after choosing Star and reloading.
- **An old link with no checksum can be cut short unnoticed.** `#AGQAZAH0AGQB9AH0ASwBLABkAfQ` has five corners. Its first 16 characters open as a triangle, which joins the gallery.
- **The open bench doesn't fit a phone that's 320 wide.** The page grows to between 341 and 348, which cuts off the tolerance and the dials' units. It fits at 360, and at the 390 that was asked for.

### What I tried

All of it was on the built site in Chromium, with the browser's own mouse, key and touch events.

- 2,100 random steps of Fewer, More, the slider's keys, jams, changes, putting back, drawing, reloads and Back, with a pause before those last two. After each step, the count, tolerance, thumb, jams, pick, tinkered stray and every point of the blue line matched a model that I wrote apart from the code.
- More from 1 wheel until it's off, on all six presets. Both buttons on a straight line, the smallest line, a bow tie, an eight, circles, a spiral, zigzags and a triangle drawn twice.
- The largest input, of 2,000 points with all 511 wheels changed. It opened in under a second, and took a jam and ten presses in under two. Its link then gave the same line in a fresh browser.
- Damaged, nested and out-of-range links, and tolerances at and past the roughest that mounts a wheel.
- Odd entries at the bench, the same refusal twice, and an unfinished entry followed by Fewer.
- Jamming and freeing at a trot and in close-up, Escape, a line off the wall, a second finger, and two tabs drawing at once.

## 2027-01-08, a second review, at fbc109e

The code is as it was for the review above, so I looked elsewhere. I found three bugs. The first can lose a setting, and the other two are small. Nothing contradicted a claim.

### Bugs, worst first

**1. Typing a wheel's number and going straight to a slider changes the wrong wheel.**

- **Input:** Choose Square at Rest, open the bench, and set wheel 1's Size to 200. Type 5 in the Wheel field, with no Enter. Click the Size slider's track, a third of the way along.
- **Right answer:** Wheel 5 has size 94, and wheel 1 still has 200, as happens if Enter is pressed first. README.md says that a typed number counts "at Enter, or as you leave its field", and the bench reads "Wheel 5 of 8".
- **What it did:** Wheel 1 went to 94, on the wall and in the address. The bench then showed wheel 5, unchanged at 2.8. The 200 is gone with no warning, and tinkering adds no step to Back.
- **Also:** A drag from that spot changes both wheels, and left wheel 1 at 94 and wheel 5 at 50. By touch, the whole drag goes to wheel 1, while the bench reads "Wheel 5 of 8" throughout. The Turns and Start sliders change the wrong wheel too. It happened every time, even after a second's pause. The direction buttons, Tab, and a mouse drag that starts on the thumb all go to the right wheel.

**2. A straight line's jam is said to have made hundreds of bulges.**

- **Input:** Open `#4457a328.AGQAlgISAaQ`, a line from (100, 150) to (530, 420), at 2%. Jam wheels 5 and 6.
- **Right answer:** 2 bulges. The dots lie along the blue line, and pass it only at its two tips, which is all the gold that shows.
- **What it did:** It said "Together, they pushed out the 222 bulges in gold." The same line one point to the right gives 224, and a straight drag with the mouse gave 227. Wheels 3 and 4 give 177. On a level line, wheels 5 and 6 give 24.

**3. By touch, a tap on the wall doesn't jam the wheel whose size you've just typed.**

- **Input:** On a touch screen, choose Square at Rest, and open the bench. Type 200 for wheel 1's Size, with no Enter. Tap inside wheel 1 on the wall, at (380, 380).
- **Right answer:** Wheel 1 has size 200, and is jammed. A mouse gives that, and so does a tap on its button in the row below.
- **What it did:** The size was taken, and no wheel was jammed. With Enter first, the same tap jams it.

### For the owner to decide

README.md names none of these.

- **A small phone on its side gets stuck at the wall.** At 640 by 360, the wall is 608 high and fills the screen, but for 16 at each side. Only a swipe on those edges scrolls on to the controls. Any other draws a line, which replaces the doodle and joins the gallery. It's the same at 568 by 320. At 844 by 390 there's room to scroll, but the whole wall never shows.
- **A typed number can be dropped without a word.** Type 100 for the square's Size and press the up arrow, and it becomes 230, not 101. By touch, type 200 and draw a new doodle, and Back finds the square unchanged, where with a mouse it has the 200.
- **In forced colors, the picked wheel's button loses its number and its turns,** at least in the light scheme.
- **The address's lag, which is the first review's bug 1, can also lose a step of Back.** After a long drag, I chose Fish within 0.1 s, and went Back 0.1 s later. That skipped the tinkered square, though Forward still had it. With pauses of 0.2 s it was right, so few hands would meet this.

### What I tried

All of it was on the built site in Chromium, with the browser's own mouse, key and touch events. Touch and screen sizes were emulated, so there was no on-screen keyboard.

- An unfinished entry, followed by each of the bench's sliders, its buttons, the wall, the row of wheels or the tolerance, by mouse and by touch.
- 169 single jams, which is every wheel at 2% of the six presets and two tinkered doodles. The gold matched the browser's own test of what's outside the blue line, and the report's count matched the gold.
- 218 random taps on the wall, as jams built up, with a close-up, a tinkered star and a phone among them. Each meant the wheel that README.md says it should.
- A resize, a scroll, a right click and Back in the middle of a line, drawing with a pen, and Escape before anything has the focus.
- The page in a subfolder, with a query, and with badly escaped fragments, and Copy link from each.
- Leaving for another page and coming back, while a second tab draws or forgets. Storage blocked altogether.
- Dark mode, and 100 rounds of choosing, jamming and More at a trot, over which memory leveled off.
