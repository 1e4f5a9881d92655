# Reviews

## 2027-01-08, of 181f7e5

### Bug: an interrupted drag of an arrow's Strength slider shows a strength that isn't kept

**Input.** On a touch screen (Chromium, 390 by 800), open "The pass", pick Dusk so that the painting is
kept, pick Arrange, and press at (240, 450) to choose the arrow of strength 2. Drag its Strength slider
to 9, and have the browser take the touch away before the finger lifts, as a call or a system gesture
can. I sent `touchCancel` by DevTools' `Input.dispatchTouchEvent`. Then Save, "Painting, to open again".

**Right answer.** The arrow and the slider go back to 2, and the page says that the drag was
interrupted, as it does when a touch on the picture is taken away. README.md says that "an interruption
puts the piece back, with the same notices as for a stroke". Keeping the 9 as a step of Undo would also
lose nothing. Either way, the file has to hold the strength that the page shows.

**What it did.** There's no notice, and the arrow and the slider both go on showing 9. But the saved
file and the kept painting have 2, and after a reload the arrow is 2. Whether the 9 counts depends on
what's done next: a press on the picture keeps it, Undo drops it, and picking another tool drops it and
only then gives the notice.

### For the owner to decide

I saw each of these, and none breaks a stated rule.

1. **The pause in a very full painting can be far longer than README.md's 11 seconds, and isn't only in
   a drag.** With 50 mountains and 100 long walls of crags, each moved after 149 long cuts, the page took
   50 seconds to load, and 67 to reach a 1920 video's fourth frame, without a graphics card. With 30
   pieces and 29 cuts, each took 3 seconds. You've accepted the pause in a drag. Is it acceptable here?
2. **A "Looping video" whose length isn't a multiple of 8 doesn't loop cleanly.** Nine seconds end on the
   page's frame 30, so a player that loops it jumps back to frame 1. That's 98 of the 113 lengths, and
   the only warning is the small hint under the box. Is that enough?
3. **Enter pressed twice makes no video.** The first begins it, and the second lands on Cancel. Both
   dialogs are gone in a moment, and nothing says why. A double click does no harm.
4. **Backspace removes the chosen piece while you're doing something else:** in the full screen, where
   its mark is hidden, and while Save's menu is open. There's no notice, though Undo brings it back.
5. **A piece that's wholly carved away can't be chosen, so it can't be removed.** It keeps its place
   under the limit. Removing the last rock that shows then doesn't free the cuts' places either.

### What else I tried, and found right

All in Chromium on the built page, but for the last item, which ran the rules natively.
- **Length:** 14 odd entries; keys with the focus on each part of both dialogs; a click outside; a
  double click at three sizes of window; and a video made in a hidden tab while another tab painted.
  Nine-second videos of both sizes matched the page's frames and colors at five times, across the join.
- **Arranging:** eight runs of 45 random strokes, cuts, drags, reorderings and removals. Every step
  undid and redid exactly, and the frame that I compared was the same after a reload.
- **Hollows:** 40 rings of crags that hung over the picture's edges and corners, in a gale. No pixel
  inside changed.
- **Saved work:** a tab that was frozen, or left and returned to, while another painted; opening a file
  twice; Save it first, and opening that copy; and files that were empty, cut short or at the limits of
  their numbers. 300 strokes of 2,500 points are too much for the browser to keep, and the page says so.
- **Wind:** about 6,900 random pairs of opposed arrows, in open air and between painted crags, kept the
  lengths, distances and speeds that README.md gives. In all five scenes, an arrow that starts on any
  pixel of the open sky belongs to that sky.
