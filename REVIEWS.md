# Reviews

## 2027-01-08, at 94a1595

I found two small bugs. Neither is in the wheels' arithmetic, and nothing contradicted a claim.

### Bugs, worst first

**1. A reload or Back just after a long drag loses the end of the drag.**

- **Input:** Choose Square at Rest, and open the bench. Drag the Start slider to and fro for about two seconds, which is some 120 moves. Let go at 72, and reload within 0.3 s.
- **Right answer:** Wheel 1 still starts at 72. README.md says that the address holds all the changes while any wheel is changed.
- **What it did:** The wheel came back at 30, a value from earlier in the drag, with no warning. Back and then Forward does the same: 106 came back as 33.
- **How often:** The address was up to about half a second behind the wall. A reload lost the value in 4 of 4 tries at once, 3 of 4 after 0.15 s, 2 of 4 after 0.3 s, and none of 8 after 0.45 s or more. A drag of 30 moves lost nothing. Copy link, and choosing another doodle and going Back, both had the right value.

**2. Choosing the doodle that's on the wall leaves the tolerance beyond the slider's ends.**

- **Input:** On the cat, slide to 40% and press Fewer, for 1 wheel at 47.13%. Choose Cat.
- **Right answer:** 2 wheels at 40%. README.md says that choosing a doodle, "even the one on the wall, starts it with no changes". It and the ticket say that such a doodle has the tolerance "brought within the slider's ends".
- **What it did:** It stayed at 1 wheel and 47.13%. If a wheel is changed first, the same click does give 2 wheels at 40%. At the Fine end, Square stays at 45 wheels and 0.29% in the same way. Nothing is lost, so the owner may prefer to change the rule.

### For the owner to decide

README.md names each of these gaps but the last.

- **More often mounts several wheels,** though the ticket asks for the next one. The ready-made doodles skip early too: the clef goes from 4 to 6, the heart from 8 to 11, and the fish from 21 to 28. At the fish's 28, the page tells of "one wheel fewer", and Fewer can't get there.
- **Fewer can't always get down to one wheel.** It's off at 3 for the zigzag below, and at 4 for one of 20 strokes.
- **Fewer can take off hundreds of wheels, and More can't bring them back.** Open `#84972be9.ABQAFABQAmwAjAAUAMgCbAEEABQBQAJsAXwAFAG4AmwB9AAUAjACbAJsABQ`, a zigzag of 10 strokes, slide to 0.3% and jam wheel 301. Fewer goes from 511 wheels to 287, the jam is gone, and More is off. Those 287 are also closer than all 511, at 0.7% against 0.73%.
- **A doodle that the browser won't store is lost without warning.** With storage full, it showed as "Yours 1" like any other, and was gone after choosing Star and reloading.
- **An old link with no checksum can be cut short unnoticed.** `#AGQAZAH0AGQB9AH0ASwBLABkAfQ` has five corners. Its first 16 characters open as a triangle, which joins the gallery.
- **The open bench doesn't fit a phone that's 320 wide.** The page grows to between 341 and 348, which cuts off the tolerance and the dials' units. It fits at 360, and at the 390 that was asked for.

### What I tried

All of it was on the built site in Chromium, with the browser's own mouse, key and touch events.

- 2,100 random steps of Fewer, More, the slider's keys, jams, changes, putting back, drawing, reloads and Back, with a pause before those last two. After each step, the count, tolerance, thumb, jams, pick, tinkered stray and every point of the blue line matched a model that I wrote apart from the code.
- More from 1 wheel until it's off, on all six presets. Both buttons on a straight line, the smallest line, a bow tie, an eight, circles, a spiral, zigzags and a triangle drawn twice.
- The largest input, of 2,000 points with all 511 wheels changed. It opened in under a second, and took a jam and ten presses in under two. Its link then gave the same line in a fresh browser.
- Damaged, nested and out-of-range links, and tolerances at and past the roughest that mounts a wheel.
- Odd entries at the bench, the same refusal twice, and an unfinished entry followed by Fewer.
- Jamming and freeing at a trot and in close-up, Escape, a line off the wall, a second finger, and two tabs drawing at once.
