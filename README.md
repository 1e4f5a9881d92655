# Wind Through the Pass

Paint still mountains and a few arrows of wind, and your clouds pour around the peaks in a seamless
eight-second loop. Watch it on the full screen, or save it as a video to use as a backdrop.

It's a web page written in Stet. Stet's pages are experimental, and this one has been tried only in
Chromium.

    stet run --watch      # serves it at http://127.0.0.1:8080, and needs Node 22.15 or later
    stet test             # runs the tests, many of them in Chromium
    stet test --scripts   # also runs test/, which reads whole frames and videos from the built page
    stet prove            # proves the claims
    stet release          # writes the site to site/dist

## Using it

Pick a tool and drag on the picture. **New** has an empty sky and four scenes to start from, and
**?** lists the keys.

| Tool | What it does |
|-|-|
| Mountain | Raises a mountain under the skyline that you draw. Size sets how far down its foot is |
| Crags | Lays a wall of rock. A closed ring makes a sealed hollow |
| Carve | Cuts rock away |
| Cloud, Erase cloud | Brushes cloud in or wipes it out. A second coat thickens it |
| Wind, Erase wind | Draws an arrow of strength 1 to 10, or removes those that it touches |
| Arrange | Chooses an arrow or a piece of rock, to move, change or remove |

The painting is kept in the browser. **Save** gives a WebM video of 8 to 120 seconds, one frame as a
PNG, or the painting as a file for **Open**. If the kept painting can't be read, the page says so, and
shows the first scene unless it already has a painting. At the next change, the unread text is set aside
in the browser's storage, under `painting.unread`.

## A video's length

Both of Save's videos first ask for a **Length**, in whole seconds from 8 to 120. *Make the video* or
Enter makes it, and *Cancel* or Escape doesn't. Anything but such a number makes no video, and the page
says what it takes. No shortcut works while it's asking.

- A length that isn't a multiple of 8 goes up to the next one, so **every video ends where it began.**
  The question says that *true length* as you type, and why it's longer. The page says the true length
  again while the video is made.
- The video begins on the page's first frame, and repeats the loop at 30 frames a second, so its clouds
  move at the page's pace.
- The length starts at 8. After that it's the true length of the last video that was saved, at either
  size, until the page is loaded again. A video that's canceled or given up doesn't count.
- The length is no part of the painting. It isn't kept, isn't in the painting's file, and is no step of
  Undo.
- One lap is encoded, however long the video is, so a long one takes little longer to make and looks
  the same. The file does grow with the length: two minutes of "The pass" at 1920 by 1080 are about
  160 MB.

## Arranging

Arrange works on one *piece* at a time: an arrow, or the rock of one stroke of Mountain or Crags.
Arrows always show while it's in hand.

- **Choosing.** A press chooses the nearest arrow within 12 pixels, and the latest on a tie. Failing
  that, it chooses the frontmost piece that has rock at that pixel, so a press goes through a hole.
  Haze, far hills, cloud and cuts aren't pieces. The chosen piece is marked, but never in a still, a
  video or the full screen. Escape, another tool, Undo, Redo or another painting lets go of it.
- **Moving.** Once the pointer has gone 4 pixels, the piece follows it by whole pixels. Enter and the
  arrow keys do the same. Rock keeps its exact outline, and a mountain takes its haze along. Rock may
  hang over the picture's edge and loses nothing there, but the spot that's held stays in the picture.
  An arrow stays wholly in the picture, and slides along an edge. Cloud stays where it was painted.
  Escape, Undo or an interruption puts the piece back, with the same notices as for a stroke.
- **Holes** belong to the rock that they were carved in. Carve cuts every piece where it stands, and
  from then on each carries its own holes. A moved hole cuts nothing else, and rock that's moved across
  an old cut stays whole.
- **Changing.** *Remove*, or Delete or Backspace, frees the piece's place under the limits. *Bring to
  front* and *Send to back* change which rock is seen, and never where there's rock or how the wind
  blows. New rock is still painted in front. An arrow has *Strength* and *Reverse*, and the Wind tool
  keeps its own strength. Delete and Backspace do nothing in the full screen, or while a menu or a
  dialog is open.
- **Undo.** Each drag of a piece or of the slider, and each other change, is one step. One that changes
  nothing is no step. Arranging takes no place under the limits, and a piece that's moved back to where
  it was leaves the painting as it was.

After each change the wind is solved again, and the clouds wait for moved rock as they do for new rock.
The kept painting and the painting's file hold all of it, and older paintings can be arranged too.

## The rules that it keeps

The picture is 1280 by 720, and the wind is solved on cells of 8 by 8 of those pixels. A cell is *solid*
if it has any rock in it. A cloud is drawn as many soft *marks*. Each fades in, travels along the wind
through its *home*, where it was painted, fades out and is renewed. Some trail a fine *streak*.

The proofs end at the outlines, spots and lines that are handed to the drawing code, and say nothing
of a call that panics. What the canvas shows is only tested, and so are the controls, apart from the
question that New and Open ask.

**Clouds never travel through painted rock.**
- Proved, however the rock is arranged: the solid cells are just those that have some of a piece's rock,
  which is what its outlines cover, less its own holes. No wind enters a solid cell.
- Proved: from each frame to the next, a mark's center either moves without touching a solid cell, or is
  renewed while it's faded out. The line of its streak never touches a solid cell.
- Only tested: growing outlines from strokes; that the canvas shows rock just where those outlines
  are, to within 2 pixels; that a mark's soft edge doesn't show through a wall; and that the clouds
  wait while rock is painted or moved and the wind is solved again.

**A sealed hollow gets no wind from outside.**
- Proved: where rock walls a region in, no mark in it moves unless the first air that an arrow touches
  is in there. An arrow that starts in the sky just one pixel outside the wall doesn't count.
- Proved: where solid cells wall a region in, its wind and the path of each of its marks stay exactly
  the same, whatever arrows start outside it.
- Only tested: that a ring of crags is airtight, and that not one pixel of a calm hollow changes on
  the canvas in a gale, for rings of six sizes and for caves with roofs as thin as 3 pixels, also
  once they've been moved.

**Moving or reordering a piece never changes its shape, or the shape or place of any other.**
- Proved: a move takes every pixel of a piece's rock the same distance, holes included, in the picture
  or beyond it, and every other piece has just the rock that it had. Reordering leaves each piece with
  just the rock that it had. An arrow that's moved keeps its shape and its strength.
- Proved: arranging never touches the cloud or the light. A change to rock touches no arrow, and a
  change to an arrow touches nothing else. No change but Remove alters the number of pieces and cuts.
- Proved: the search for rock under a press finds a piece just if there's rock at that pixel, and the
  piece that it finds has rock there.
- Only tested: that a press chooses the frontmost rock, or the right arrow; how far a drag moves a piece,
  and that an arrow stops at an edge; and where a cut lands on a piece that has been moved.
- Only tested: the order after Bring to front or Send to back, and that the wind stays the same; what
  Strength and Reverse do; that Remove takes just the chosen rock; that a piece that's moved back leaves
  no trace; and Undo.

**A painting that was saved before Arrange was added has the same rock, and blows as it did.**
- Proved: rock that has never been moved is what its outlines cover, less what any later cut covers.
- Only tested: that such a painting opens, and that one of them has the very pixels of rock and tracks
  of marks that the earlier version gave it.

**Arrows that disagree are blended by strength, and a clearly weaker one doesn't win by being
longer.** Each arrow pulls once on each place, by its strength and by how near its nearest part is.
Where two straight arrows oppose each other in open air, on one line or side by side:
- If one is at least one and a half times as strong, and **at least 80 pixels long**, the cloud at its
  middle goes its way, however long the other is and whichever was drawn first. It moves at no less
  than a quarter of the *blended speed*, and usually at about all of it. That's the speed of a lone
  arrow whose strength is half the difference between the two. A shorter arrow may count for less.
- The weaker keeps its own way wherever it's 200 pixels or more from the stronger.
- Of two that are closer in strength, the stronger usually still has its way, but slowly, and a very
  short one may not. Equal arrows on one line bring the cloud between their ends almost to rest.
- A short weak arrow slows a long strong one, though not always down to the blended speed.

Air that's turned round has to come back, so expect an eddy on either side of the stronger arrow. The
first of those rules also holds in a straight pass that's open at both ends. A narrow one has no room
for an eddy, so all of it goes the stronger arrow's way. A narrow dead end stays almost calm.

The proofs here are about the *blend*, which is the wind that the arrows ask for at a place, before it's
fitted round the rock.
- Proved: the blend is the average of each pull's direction times its strength, weighted by nearness.
  Across and down, it's between the least and the most that any pull asks for. The pulls' order makes no
  difference, and making one stronger never moves the blend against it.
- Proved, for two pulls head on: if one is at least as strong and at least as near, the blend goes its
  way by at least half the difference in strength.
- Only tested: an arrow's direction and nearness at a place, and that the wind and the cloud go by the
  blend. So all the lengths, distances and speeds above are only tested.

**The loop has 240 frames, and returns exactly to its first.**
- Proved: the frame's number comes round every 240 frames and no sooner. At every step, including
  the last to the first, a mark either ages by one frame or is renewed while it's faded out. Two
  neighboring marks that last equally long are never renewed together.
- Only tested, on the first scene: that every pixel of a frame is the same on every lap, that no two
  frames of a lap are the same, and that the step from the last to the first is as large as the others.
- Only tested: that few marks are renewed in any one frame; and that an eight-second video plays 240
  frames, each nearer to the page's own than to the one before or after, across the join
  too. That's the 640 by 360 video. The larger one is tested for its size of 1920 by 1080, its 240
  frames in eight seconds, and the picture in its last frame.

**Every video is a whole number of laps at the page's pace, and returns exactly to its first frame.**
- Proved, for every length from 8 to 120: the true length is the first multiple of 8 that's no shorter.
  The laps that are planned for a video fill that time at 30 frames a second, with no gap or overlap.
  Each frame in them is the one that the page shows that many frames after its first, and the last is the
  one that the page shows just before its first.
- Only tested: that the file follows that plan, gives its true length and has a cue for each lap, for
  every length; that Chromium plays every frame of the videos for lengths of 9, 13, 16, 24, 30 and 120,
  and jumps to the right picture, the last included; and that two minutes at 1920 by 1080 take no more
  than twice as long to make as eight seconds, and are as near to the page's picture at the one frame
  that's compared.

**The length is no part of the painting.**
- Only tested: that making a video leaves the kept painting, the painting's file, Undo, the tool and the
  chosen piece as they were; how a typed length is read; and which length is offered.

**The wind follows the arrows, and the painting keeps its composition.**
- Proved: each stretch of air gets the wind that's fitted to the arrows that start in it, and the air
  that enters a cell leaves it.
- Proved: where the wind is even and clear of rock, and no more than 8 pixels a frame, a mark moves
  exactly with it. In still air it rests.
- Proved: there's a mark for every 20-pixel patch, unless its home is in a solid cell. A mark is at home
  in the middle of its life, and never more than 120 pixels from there, across or down.
- Only tested: the fit itself. One that gave no wind would keep every proof, so it's the tests that show
  that the wind blows, with up to 40 arrows and through a maze. They also show that it follows a curved
  arrow, parts around rock and speeds up in a gap.
- Only tested: that marks follow a wind that bends or changes speed, as it does near rock; and that
  their homes are where the cloud was painted, so that it stays centered there.

**New and Open never replace work that you have no copy of, unless you say so.** They ask first. *Save
it first* downloads the painting's file and then replaces it, *Replace* is one step of Undo, and
*Cancel* or Escape changes nothing. They don't ask if the painting is one of New's five as it came, in
any light, or is just what this tab last opened or saved as a painting file, whichever it did later,
since the page was loaded. A video or a still isn't a copy, and a file that isn't a painting is refused
with no question.
- Proved: New and Open replace a painting only if the page has found that there's a copy, or the answer
  was Replace, or it was Save it first and the step that saves the file has been run.
- Only tested: finding whether there's a copy, which button gives which answer, and that the file is
  downloaded and holds the painting. The page can't tell if the browser then cancels the download.

**A stroke does all that you drew, however busy the page is, or the page says that it stopped.** With every
tool, it goes through all the positions that the browser has for it. Cloud, Erase cloud and Erase wind
go on for as long as you drag. Such a stroke is one coat, even where it crosses itself, and one step of
Undo. A stroke of rock, a cut or an arrow stops at 2,500 points, which is about a dozen widths of the
picture. The page says so once, as it gets there, and keeps what was drawn. Escape or Undo takes back a
stroke that's under way. If anything else interrupts one, it paints nothing, and the page says so.
- Proved: rock or an arrow that a stroke adds has every point of that stroke, or its first 2,500.
- Only tested: that the stroke follows the pointer and is added, what it does to cloud, which arrows it
  erases, and the notices; and that with each tool, by mouse or finger, a page that's held up ends with
  the same painting as an idle one.

**A notice waits until you can see it.** One usually goes after five seconds, which begin once the painting
has been drawn. But it stays until it's dismissed if it's given while the page is hidden, out of focus or on
the full screen, or if it's still showing when one of those begins.
- Checked by the compiler: the page's code shows its notices only by way of `notices.give`.
- Only tested: how long they stay. Going to another window is only imitated, by its events.

**Once you've let go, the painting that you see is the one that's kept and saved.** If the browser takes the
pointer away, or the page is hidden, a stroke or a drag that's still under way is interrupted. That goes for
an arrow's Strength too: the arrow and the slider go back at once, with the same notice and no step of Undo.
- Only tested, for strokes, pieces and the slider.

**The full screen keeps the composition.** The picture fills the screen where that shows at least two
thirds of it. Otherwise it's shown whole, centered and as large as fits, on black. Either way it's drawn
at least as finely as it's shown, up to 2560 pixels across.
- Only tested, by screenshots of ten shapes of screen.

**A video doesn't hang.** If it gains no frame for 20 seconds, with the page in view and the wind solved,
the page says that it couldn't make it, and saves nothing. A slow one that's still advancing goes on.
The 20 seconds start afresh when a hidden page is shown.
- Only tested, with an encoder that's made to stop answering.

## Where the brief was silent

- Every arrow has a say in all the air that it can reach, and nearer ones count for more.
- An arrow blows only in the air where it starts, so one that's drawn right across a hollow leaves it
  calm. If it starts on rock, or in a pocket too small to hold a cell, it belongs to the first air
  that it reaches.
- The picture's edges are open, and cloud that touches one keeps blowing in.
- A mark with no wind rests, and isn't renewed.
- The far hills, and the haze below a mountain's foot, are scenery and stop nothing.
- A gap narrower than about two cells may count as closed, though cloud may still show in its mouth.
- A puff that passes a thin wall is drawn small enough not to show behind it, so cloud is thinner there.
- An arrow that a weaker one would overrun gets a firmer fit, which can make a jet among many arrows.
- The keyboard paints in level or upright steps of 24 pixels, so a slanted line is a staircase.
- A painting holds 300 strokes of rock, counting cuts, and 40 arrows. Undo goes back 100 steps, and
  is cleared if another tab paints.
- A cut keeps its place under that limit when the rock that it cut is removed, so Remove frees just one
  place. But removing the last piece of rock frees them all.
- Picking another tool in the middle of a drag interrupts it, and so does another tab's change. A press
  that hasn't yet moved its piece needs no notice. Each press of a key on the slider is a step of Undo.
- A dragged mountain keeps the color of its haze until it's put down.
- Lifting a piece of rock and putting it down each draw all the rock again, as Undo does, and the moves
  between draw none. Without a graphics card that took about a second for 300 strokes, and 11 seconds
  when 150 pieces had each been moved after 149 cuts.
- If the graphics card is reset, the picture is drawn afresh. A video that's under way isn't saved.
- The video is compressed, so its join, and each one between its laps, is very slightly less smooth than
  the page's. Making it needs a browser that can encode VP9.

## Limits

- A browser may not keep the positions that a pointer passed while the page was busy. That takes
  `getCoalescedEvents`, which Chromium has only over HTTPS or on your own machine. Without it, a stroke
  goes straight between the positions that the page heard of, so a curve can lose its shape with no notice.
- The first pointer down is the one that paints. So a hand that rests on the picture takes a pen's place.
- A piece that's wholly carved away can't be chosen, and keeps its place under the limit of 300.
- A very full arranged painting can take most of a minute to open without a graphics card.

## The code

- site/src/rules/ has no vars or views, and holds the claims about the picture. Cloud and the erasers go
  by where a stroke touched down (footprint). Strokes of rock become outlines (terrain), pieces with
  their own holes (piece), layers (coats), and then pixels and solid cells (rock). Arrange chooses and
  changes a piece (arranging), orders the rock (stack), and traces the chosen piece's edge (edge).
  Each arrow is traced to the air that it starts in (arrow,
  bare). The solver finds each stretch of air (air), fits a stream function to its arrows by least
  squares, and again to hold up those that are opposed or overrun (contours, fit). It puts that in a
  type that can't cross rock whatever was fitted (flow). The sky then has a track for each mark (sky,
  track, spot, cycle), and keeps its puff and its streak clear of rock (room, nook, streak). A video's time
  is filled with laps (length), which all share one lap's encoded frames (webm).
- site/src/art/ draws a frame on a canvas.
- site/src/ has the page's state (studio, weather, playback) and its views. New and Open go through
  replacing, which has the claim about asking first. Save's videos go through length_form to recorder.
  Every notice goes through notices.
- test/ has the scripts, which drive Chromium from Node, since a Stet page test reads one pixel at a
  time, and can't play a video, stall its encoder or move a pointer without waiting for the page. They look
  for `chromium` on the PATH, or at CHROME_PATH.

It uses Stet's look, icons, menus, dialog, toasts, tooltips, shortcuts, extra/undo, and the file button
from uploads. It leaves out extra/zoomable, since a drag has to paint and the picture is painted
whole, and tabs, since the tools share one picture and have no panels of their own. Nor does
extra/sortable fit Arrange, which moves rock freely on a canvas and has no list to put in order.
