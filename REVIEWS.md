# Reviews

## 2027-01-08, of 7e6fe86

This looks where the review below didn't. All of it was in headless Chromium on the built page, without a
graphics card and with input sent by DevTools, but for the wind, which ran the rules natively.

### Bug 1: a curve that's drawn while the page is busy becomes a straight line or a dot

**Input.** In a window of 1280 by 900, load a sky full of cloud with one arrow and 290 level walls of
crags at size 40, wall `i` going from (20 + 2i, 680) to (620 + 2i, 680). Pick Crags and click Dusk, which
holds the page up for about 1.6 seconds. Half a second after the click, draw a ring of radius 200 round
(640, 360), in one second. Send a move every 8 ms, as a mouse does, and don't wait for the page to answer.

**Right answer.** A ring of crags, as there is (209 points) if the same stroke begins five seconds after
the click. README.md says "A stroke does all that you drew, or the page says that it stopped." The browser
did hand the page all 125 positions, as `getCoalescedEvents()` showed.

**What it did.** It painted and kept one crag, at (840, 360), with no notice, in three tries of three.
- It can erase what you went round. At the same moment, Erase wind along the ring's upper half removed an
  arrow from (640, 330) to (640, 400), which the brush never came near. After five seconds it didn't.
- Undo's pause does it too. With 100 such walls, the rock missed the ring by 65 pixels. With 30, and the
  processor slowed four times to stand for a phone, it missed by 299.
- Ordinary paintings lose their corners. On "The pass", at 1440 by 900 and double density, I drew Crags at
  size 15 back and forth between x = 200 and 1100, a row a second for 14 rows. Rows stopped up to 47
  pixels short of where the hand turned.

### Bug 2: a stroke that's interrupted by leaving the page is lost with no notice that can be seen

**Input.** On "The pass", tab to the picture, and press Enter and then Left ten times. Switch to another
tab, and come back after ten seconds. Or, on a touch screen, begin a mountain, and have the browser take
the touch away and hide the page for ten seconds, as a call does.

**Right answer.** On your return, the page says that the stroke was interrupted. README.md says "If
anything else interrupts one, it paints nothing, and the page says so." It already keeps that notice for
you when the full screen covers it.

**What it did.** The stroke is gone, and there's no notice. It came and went while the page was hidden,
and is only seen if you're back within five seconds. The same goes for a video that fails while you're in
another tab (I wiped its canvases with `wipe` from test/page.mjs): you come back to no dialog, no file and
no "This browser couldn't make the video."

### For the owner to decide

1. **A hand that rests on the picture takes the pen's place.** With a touch held at (1200, 400), a whole
   stroke by a pen or another finger paints nothing, and the touch raises a mountain as it lifts. There's
   no notice. Listening to one pointer is deliberate, but should the page say so, or prefer the pen?
2. **On a phone, Help opens scrolled to its end.** At 390 by 844 it shows mostly the keys, and its title
   and the three paragraphs on painting, wind and Arrange are above the top, out of sight.

### What else I tried, and found right

- **Input that overlaps:** 16 runs of 220 random actions, with a mouse, two fingers, keys and buttons all at
  once. Nothing panicked, and the arrows and the frame that I compared were the same after a reload. Also
  Help during a stroke, a lost mouse-up, and shortcuts with the focus on a slider or on a button that's gone.
- **Saved work:** a reload or a closed tab straight after a stroke; storage that's refused; and Save it
  first after another tab painted while the question was up.
- **Solving:** with the server gone, with the worker's script blocked, and after 40 quick Undos among 39
  arrows, when the clouds moved again in about a second.
- **Layout:** at 19 sizes of window, with and without touch, choosing a piece never shifts the picture.
- **Stills and videos:** a still is the page's frame, pixel for pixel. Videos of an empty sky, a calm one
  and a gale each play 480 frames in 16 seconds.
- **Wind:** tunnels of four sizes carved through a wall at four slants are all open, and the narrower is
  the faster. A lone arrow is followed round circles of radius 30 to 200, along waves and along the edges,
  though the sides of a hairpin up to 50 pixels wide nearly cancel. None of 300 random pairs of mountains
  shut off a cell in the notch between them.

## 2027-01-08, of 181f7e5

### Bug: an interrupted drag of an arrow's Strength slider shows a strength that isn't kept

**Input.** On a touch screen (Chromium, 390 by 800), open "The pass", pick Dusk so that the painting is
kept, pick Arrange, and press at (240, 450) to choose the arrow of strength 2. Drag its Strength slider
to 9, and have the browser take the touch away before the finger lifts, as a call or a system gesture
can. I sent `touchCancel` by DevTools' `Input.dispatchTouchEvent`. Then Save, "Painting, to open again".

**Right answer.** The arrow and the slider go back to 2, and the page says that the drag was
interrupted, as it does when a touch on the picture is taken away. README.md says that "an interruption
puts the piece back, with the same notices as for a stroke". Keeping the 9 as a step of Undo would also
lose nothing. Either way, the file has to hold the strength that the page shows.

**What it did.** There's no notice, and the arrow and the slider both go on showing 9. But the saved
file and the kept painting have 2, and after a reload the arrow is 2. Whether the 9 counts depends on
what's done next: a press on the picture keeps it, Undo drops it, and picking another tool drops it and
only then gives the notice.

### For the owner to decide

I saw each of these, and none breaks a stated rule.

1. **The pause in a very full painting can be far longer than README.md's 11 seconds, and isn't only in
   a drag.** With 50 mountains and 100 long walls of crags, each moved after 149 long cuts, the page took
   50 seconds to load, and 67 to reach a 1920 video's fourth frame, without a graphics card. With 30
   pieces and 29 cuts, each took 3 seconds. You've accepted the pause in a drag. Is it acceptable here?
2. **A "Looping video" whose length isn't a multiple of 8 doesn't loop cleanly.** Nine seconds end on the
   page's frame 30, so a player that loops it jumps back to frame 1. That's 98 of the 113 lengths, and
   the only warning is the small hint under the box. Is that enough?
3. **Enter pressed twice makes no video.** The first begins it, and the second lands on Cancel. Both
   dialogs are gone in a moment, and nothing says why. A double click does no harm.
4. **Backspace removes the chosen piece while you're doing something else:** in the full screen, where
   its mark is hidden, and while Save's menu is open. There's no notice, though Undo brings it back.
5. **A piece that's wholly carved away can't be chosen, so it can't be removed.** It keeps its place
   under the limit. Removing the last rock that shows then doesn't free the cuts' places either.

### What else I tried, and found right

All in Chromium on the built page, but for the last item, which ran the rules natively.
- **Length:** 14 odd entries; keys with the focus on each part of both dialogs; a click outside; a
  double click at three sizes of window; and a video made in a hidden tab while another tab painted.
  Nine-second videos of both sizes matched the page's frames and colors at five times, across the join.
- **Arranging:** eight runs of 45 random strokes, cuts, drags, reorderings and removals. Every step
  undid and redid exactly, and the frame that I compared was the same after a reload.
- **Hollows:** 40 rings of crags that hung over the picture's edges and corners, in a gale. No pixel
  inside changed.
- **Saved work:** a tab that was frozen, or left and returned to, while another painted; opening a file
  twice; Save it first, and opening that copy; and files that were empty, cut short or at the limits of
  their numbers. 300 strokes of 2,500 points are too much for the browser to keep, and the page says so.
- **Wind:** about 6,900 random pairs of opposed arrows, in open air and between painted crags, kept the
  lengths, distances and speeds that README.md gives. In all five scenes, an arrow that starts on any
  pixel of the open sky belongs to that sky.
