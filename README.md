# Wind Through the Pass

This is a web page for making a calm, moving backdrop. You paint still mountains, some cloud and a few
arrows of wind, and the clouds pour around the peaks in a seamless eight-second loop. You can watch it
on the full screen, or save it as a video.

The page is written in Stet. Stet's pages are experimental, and this one has been tried only in Chromium.

## Running it

You need Stet, and Node 22.15 or later. Run this in the project's folder, and open
http://127.0.0.1:8080.

    stet run

Then make a video of cloud going round a mountain:

1. Click **New**, and choose **Empty sky**. If you've already painted something, the page asks first.
2. Click **Mountain**. In the middle of the picture, drag up to the right and then down to the right, to
   draw a small peak. A mountain rises under it.
3. Click **Cloud**, and set **Size** to 90. Drag right across the picture at the height of the peak, and
   again at the height of the mountain's foot.
4. Click **Wind**. Drag from near the left edge toward the mountain, and stop short of it. The cloud
   starts to move, and parts to go over and under the rock.
5. Click **Save**, choose **Looping video, 640 × 360**, and click **Make the video**. The browser
   downloads wind-through-the-pass.webm.

**New** also has four scenes to start from, and the **?** button lists the keys.

## What's proved, in short

It's proved that the center of a puff of cloud never passes through painted rock, and that no cloud
moves in a sealed hollow unless an arrow starts there. It's proved that what the arrows ask for is
blended by their strength, that the loop comes round after 240 frames, and that a video is planned as
whole loops. It's also proved that moving rock or an arrow never changes its shape, and that New and Open
replace your work only if the page has found a copy or you've agreed.

It's only tested that the wind really blows and follows the arrows. What the canvas shows, what's in a
video's file, and how the controls, Undo and the notices behave are also only tested. The proofs end at
the outlines, spots and lines that are handed to the drawing code, and say nothing of a call that panics.

## The rules

The picture is 1280 by 720, and the wind is solved on cells of 8 by 8 of those pixels. A cell is *solid*
if it has any rock in it. A cloud is drawn as many soft *marks*. Each fades in, travels along the wind
through its *home*, where it was painted, fades out and is renewed. Some trail a fine *streak*. A *piece*
is an arrow, or the rock of one stroke of Mountain or Crags.

Under each rule is what's proved of it. Nothing else is proved.

### Painting

| Tool | What it does |
|-|-|
| Mountain | Raises a mountain under the skyline that you draw. Size sets how far down its foot is |
| Crags | Lays a wall of rock. A closed ring makes a sealed hollow |
| Carve | Cuts rock away |
| Cloud, Erase cloud | Brushes cloud in or wipes it out. A second coat thickens it |
| Wind, Erase wind | Draws an arrow of strength 1 to 10, or removes those that it touches |
| Arrange | Chooses a piece, to move, change or remove |

**A stroke does all that you drew, however busy the page is, or the page says that it stopped.** With
every tool, it goes through all the positions that the browser has for it. Cloud, Erase cloud and Erase
wind go on for as long as you drag, and such a stroke is one coat, even where it crosses itself. A stroke
of rock, a cut or an arrow stops at 2,500 points, which is about a dozen widths of the picture. The page
says so once, as it gets there, and keeps what was drawn.
- Proved: rock or an arrow that a stroke adds has every point of that stroke, or its first 2,500.
- Only tested: that the stroke follows the pointer and is added, what it does to cloud, which arrows it
  erases, and the notice; and that with each tool, by mouse or finger, a page that's held up ends with
  the same painting as an idle one.

**Once you've let go, the painting that you see is the one that's kept and saved.** Until then, Escape or
Undo takes back a stroke, or a drag of a piece or of its Strength slider. If anything else interrupts one,
it goes back at once, and the page says so. That happens if the browser takes the pointer away, or the page
is hidden. Another tool or another tab's change interrupts a drag too, but not a stroke. A press that
hasn't yet moved its piece needs no notice.
- Only tested, for strokes, pieces and the slider.

**Each change is one step of Undo.** That goes for a whole stroke, a whole drag of a piece or of the
slider, and each press of a key on the slider. One that changes nothing, or is taken back or interrupted,
is no step. Undo is cleared if another tab paints.
- Only tested.

### Rock and wind

**Clouds never travel through painted rock.** They wait while rock is painted or moved, until the wind
has been solved again. The far hills, and the haze below a mountain's foot, are scenery and stop nothing.
- Proved, however the rock is arranged: the solid cells are just those that have some of a piece's rock,
  which is what its outlines cover, less its own holes. No wind enters a solid cell.
- Proved: from each frame to the next, a mark's center either moves without touching a solid cell, or is
  renewed while it's faded out. The line of its streak never touches a solid cell.
- Only tested: growing outlines from strokes; that the canvas shows rock just where those outlines
  are, to within 2 pixels; that a mark's soft edge doesn't show through a wall; and that the clouds wait.

**A sealed hollow gets no wind from outside.** An arrow blows only in the air where it starts, so one
that's drawn right across a hollow leaves it calm. If it starts on rock, or in a pocket too small to hold
a cell, it belongs to the first air that it reaches.
- Proved: where rock walls a region in, no mark in it moves unless the first air that an arrow touches
  is in there. An arrow that starts in the sky just one pixel outside the wall doesn't count.
- Proved: where solid cells wall a region in, its wind and the path of each of its marks stay exactly
  the same, whatever arrows start outside it.
- Only tested: that a ring of crags is airtight, and that not one pixel of a calm hollow changes on
  the canvas in a gale, for rings of six sizes and for caves with roofs as thin as 3 pixels, also
  once they've been moved.

**The wind follows the arrows, and the painting keeps its composition.** The picture's edges are open, and
cloud that touches one keeps blowing in. A mark with no wind rests, and isn't renewed.
- Proved: each stretch of air gets the wind that's fitted to the arrows that start in it, and the air
  that enters a cell leaves it.
- Proved: where the wind is even and clear of rock, and no more than 8 pixels a frame, a mark moves
  exactly with it. In still air it rests.
- Proved: there's a mark for every 20-pixel patch, unless its home is in a solid cell. A mark is at home
  in the middle of its life, and never more than 120 pixels from there, across or down.
- Only tested: the fit itself. One that gave no wind would keep every proof, so it's the tests that show
  that the wind blows, with up to 40 arrows and through a maze. They also show that it follows a curved
  arrow, parts around rock and speeds up in a gap.
- Only tested: that marks follow a wind that bends or changes speed, as it does near rock; and that
  their homes are where the cloud was painted, so that it stays centered there.

**Arrows that disagree are blended by strength, and a clearly weaker one doesn't win by being longer.**
Each arrow pulls once on each place in the air that it can reach, by its strength and by how near its
nearest part is. Where two straight arrows oppose each other in open air, on one line or side by side:
- If one is at least one and a half times as strong, and at least 80 pixels long, the cloud at its
  middle goes its way, however long the other is and whichever was drawn first. It moves at no less
  than a quarter of the *blended speed*, and usually at about all of it. That's the speed of a lone
  arrow whose strength is half the difference between the two. A shorter arrow may count for less.
- The weaker keeps its own way wherever it's 200 pixels or more from the stronger.
- Of two that are closer in strength, the stronger usually still has its way, but slowly, and a very
  short one may not. Equal arrows on one line bring the cloud between their ends almost to rest.
- A short weak arrow slows a long strong one, though not always down to the blended speed.

Air that's turned round has to come back, so expect an eddy on either side of the stronger arrow. The
first of those rules also holds in a straight pass that's open at both ends. A narrow one has no room
for an eddy, so all of it goes the stronger arrow's way. A narrow dead end stays almost calm.

The proofs here are about the *blend*, which is the wind that the arrows ask for at a place, before it's
fitted round the rock.
- Proved: the blend is the average of each pull's direction times its strength, weighted by nearness.
  Across and down, it's between the least and the most that any pull asks for. The pulls' order makes no
  difference, and making one stronger never moves the blend against it.
- Proved, for two pulls head on: if one is at least as strong and at least as near, the blend goes its
  way by at least half the difference in strength.
- Only tested: an arrow's direction and nearness at a place, and that the wind and the cloud go by the
  blend. So all the lengths, distances and speeds above are only tested.

**The loop has 240 frames, and returns exactly to its first.**
- Proved: the frame's number comes round every 240 frames and no sooner. At every step, including
  the last to the first, a mark either ages by one frame or is renewed while it's faded out. Two
  neighboring marks that last equally long are never renewed together.
- Only tested: that few marks are renewed in any one frame. Also, on the first scene: that every pixel of
  a frame is the same on every lap, that no two frames of a lap are the same, and that the step from the
  last to the first is as large as the others.

### Arranging

**A press chooses one piece.** That's the nearest arrow within 12 pixels, and the latest on a tie. Failing
that, it's the frontmost piece that has rock at that pixel, so a press goes through a hole. Haze, far
hills, cloud and cuts aren't pieces. Arrows always show while Arrange is in hand. The chosen piece is
marked, but never in a still, a video or the full screen. Escape, another tool, Undo, Redo or another
painting lets go of it.
- Proved: the search for rock under a press finds a piece just if there's rock at that pixel, and the
  piece that it finds has rock there.
- Only tested: that a press chooses the frontmost rock, or the right arrow; and the mark.

**Moving a piece never changes its shape, or the shape or place of any other.** Once the pointer has gone
4 pixels, the piece follows it by whole pixels. Enter and the arrow keys do the same. A mountain takes its
haze along. Rock may hang over the picture's edge and loses nothing there, but the spot that's held stays
in the picture. An arrow stays wholly in the picture, and slides along an edge. A piece that's moved back
to where it was leaves the painting as it was.

Holes belong to the rock that they were carved in. Carve cuts every piece where it stands, and from then
on each carries its own holes. A moved hole cuts nothing else, and rock that's moved across an old cut
stays whole.
- Proved: a move takes every pixel of a piece's rock the same distance, holes included, in the picture
  or beyond it, and every other piece has just the rock that it had. An arrow that's moved keeps its shape
  and its strength.
- Only tested: how far a drag moves a piece, and that an arrow stops at an edge; where a cut lands on a
  piece that has been moved; and that a piece that's moved back leaves no trace.

**Arranging changes only the chosen piece.** *Bring to front* and *Send to back* change which rock is seen,
and never where there's rock or how the wind blows. New rock is painted in front. An arrow has *Reverse*,
and a *Strength* that's separate from the Wind tool's. *Remove* takes the piece away. So do Delete and
Backspace, but not in the full screen, or while a menu or a dialog is open.
- Proved: arranging never touches the cloud or the light. A change to rock touches no arrow, and a
  change to an arrow touches nothing else. Reordering leaves each piece with just the rock that it had. No
  change but Remove alters the number of pieces and cuts.
- Only tested: the order after Bring to front or Send to back, and that the wind stays the same; what
  Strength and Reverse do; that Remove takes just the chosen rock; and the keys.

### Keeping and saving

**The painting is kept in the browser.** Save gives a WebM video, one frame as a PNG, or the whole
painting as a file for Open. If the kept painting can't be read, the page says so, and shows the first
scene unless it already has a painting. At the next change, the unread text is set aside in the browser's
storage, under `painting.unread`.
- Only tested.

**Older paintings open unchanged.** One that was saved by an earlier version has the same rock, blows as
it did, and can be arranged.
- Proved: rock that has never been moved is what its outlines cover, less what any later cut covers.
- Only tested: that such a painting opens, and that one of them has the very pixels of rock and tracks
  of marks that the earlier version gave it.

**New and Open never replace work that you have no copy of, unless you say so.** They ask first. *Save
it first* downloads the painting's file and then replaces it, *Replace* is one step of Undo, and
*Cancel* or Escape changes nothing. They don't ask if the painting is one of New's five as it came, in
any light, or is just what this tab last opened or saved as a painting file, whichever it did later,
since the page was loaded. A video or a still isn't a copy, and a file that isn't a painting is refused
with no question.
- Proved: New and Open replace a painting only if the page has found that there's a copy, or the answer
  was Replace, or it was Save it first and the step that saves the file has been run.
- Only tested: finding whether there's a copy, which button gives which answer, and that the file is
  downloaded and holds the painting.

### Videos

**A video is as long as you ask, rounded up to whole laps of the loop.** Both sizes first ask for a
*Length*, in whole seconds from 8 to 120. *Make the video* or Enter makes it, and *Cancel* or Escape
doesn't. Anything but such a number makes no video, and the page says what it takes. No shortcut works
while it's asking.

A length that isn't a multiple of 8 goes up to the next one. The question says that *true length* as you
type, and why it's longer, and the page says it again while the video is made. The question offers 8 at
first. After that it offers the true length of the last video that was saved, at either size, until the page
is loaded again. A video that's canceled or given up doesn't count. The length is no part of the painting,
so it isn't kept, isn't in the painting's file, and is no step of Undo.
- Proved, for every length that can be asked for: the true length is the first multiple of 8 that's no
  shorter.
- Only tested: how a typed length is read; which length is offered; and that making a video leaves the
  kept painting, the painting's file, Undo, the tool and the chosen piece as they were.

**A video repeats the loop at the page's pace, and returns exactly to its first frame.** It begins on the
page's first frame, and has 30 frames a second. Only one lap is encoded, so a long video takes little
longer to make than a short one, and looks the same.
- Proved: the laps that are planned for a video fill its time at 30 frames a second, with no gap or
  overlap. Each frame in them is the one that the page shows that many frames after its first, and the last
  is the one that the page shows just before its first.
- Only tested: that the file follows that plan, gives its true length and has a cue for each lap, for
  every length; and that Chromium plays every frame of the videos for lengths of 9, 13, 16, 24, 30 and 120,
  and jumps to the right picture, the last included.
- Only tested, at 640 by 360: that an eight-second video plays 240 frames, each nearer to the page's own
  than to the one before or after, across the join too.
- Only tested, at 1920 by 1080: the size, the 240 frames in eight seconds and the picture in the last
  frame; and that two minutes take no more than twice as long to make as eight seconds, and are as near to
  the page's picture at the one frame that's compared.

**A video doesn't hang.** If it gains no frame for 20 seconds, with the page in view and the wind solved,
the page says that it couldn't make it, and saves nothing. A slow one that's still advancing goes on.
The 20 seconds start afresh when a hidden page is shown.
- Only tested, with an encoder that's made to stop answering.

### The screen

**The full screen keeps the composition.** The picture fills the screen where that shows at least two
thirds of it. Otherwise it's shown whole, centered and as large as fits, on black. Either way it's drawn
at least as finely as it's shown, up to 2560 pixels across.
- Only tested, by screenshots of ten shapes of screen.

**If the graphics card is reset, the picture is drawn afresh.** A video that's under way isn't saved.
- Only tested, by wiping the page's canvases.

**A notice waits until you can see it.** One usually goes after five seconds, which begin once the painting
has been drawn. But it stays until it's dismissed if it's given while the page is hidden, out of focus or on
the full screen, or if it's still showing when one of those begins.
- Checked by the compiler: the page's code shows its notices only by way of `notices.give`.
- Only tested: how long they stay. Going to another window is only imitated, by its events.

## Limits

How much a painting holds:
- It holds 300 strokes of rock, counting cuts, and 40 arrows. Undo goes back 100 steps.
- Remove frees just one place, since a cut keeps its own when the rock that it cut is removed. But removing
  the last piece of rock frees them all.
- A piece that's wholly carved away can't be chosen, and keeps its place.
- A very full painting makes the page pause whenever all its rock is drawn. That happens on opening it, on
  Undo, and on lifting a piece of rock or putting it down, but not in the moves between. Without a graphics
  card it took about a second for 300 strokes. When 150 pieces had each been moved after 149 cuts, it took
  from 11 seconds to most of a minute.

The wind and the picture:
- A gap narrower than about two cells may count as closed, though cloud may still show in its mouth.
- A puff that passes a thin wall is drawn small enough not to show behind it, so cloud is thinner there.
- An arrow that a weaker one would overrun gets a firmer fit, which can make a jet among many arrows.
- A dragged mountain keeps the color of its haze until it's put down.

The controls:
- A browser may not keep the positions that a pointer passed while the page was busy. That takes
  `getCoalescedEvents`, which Chromium has only over HTTPS or on your own machine. Without it, a stroke
  goes straight between the positions that the page heard of, so a curve can lose its shape with no notice.
- The first pointer down is the one that paints. So a hand that rests on the picture takes a pen's place.
- The keyboard paints in level or upright steps of 24 pixels, so a slanted line is a staircase.
- On a phone, Help opens scrolled to its end.
- Enter pressed twice begins a video and cancels it, since the second press lands on Cancel.

What's saved:
- Making a video needs a browser that can encode VP9.
- A video is compressed, so its join, and each one between its laps, is very slightly less smooth than the
  page's.
- A long video is a large file. Two minutes of "The pass" at 1920 by 1080 are about 160 MB.
- The page can't tell if the browser cancels a download, even after Save it first.

## The code

    stet run --watch      # serves the page, and builds it again at each change
    stet test             # runs the tests, many of them in Chromium
    stet test --scripts   # also runs the scripts in test/
    stet prove            # proves the claims
    stet release          # writes the site to site/dist

A module's tests are beside it, in a .tests file, and those of one folder share its helpers.tests.

**site/src/** has the page's state and its views.

| Module | What it has |
|-|-|
| app | The page's layout, and the claims that nothing goes round `replacing` or `notices` |
| studio | The kept painting, and its history |
| gestures | The strokes and drags that are under way, and how they finish or stop |
| choice, changes | The chosen piece, and its controls |
| weather, playback | The sky that's solved for the painting, and which frame is showing |
| picture, surface, advice | The canvas, the pane over it that takes strokes, and the line that says what's missing |
| masthead, transport, toolbox, keys | The menus, the row under the picture, the tools, and the shortcuts and Help |
| files, replacing | Saving and opening, and the question that New and Open ask, with its claim |
| length_form, recorder | Asking for a video, and making it |
| notices | Every notice |

**site/src/rules/** has no vars or views, and holds the claims about the picture.

| Module | What it has |
|-|-|
| painting, scenes | A painting and what each tool does to it, and New's scenes |
| gesture, stroke, footprint | What a hand is doing, the line that it draws, and where a brush touches down |
| cover | Where cloud has been painted |
| terrain, piece, layers, rock | Rock, in turn as outlines, pieces with their holes, layers, and pixels and solid cells |
| arranging, stack, edge | Choosing and changing a piece, which rock is in front, and the chosen piece's edge |
| arrow, bare, blend | Which air an arrow starts in, and the wind that the arrows ask for |
| solver, air | Solving each stretch of air by itself |
| contours, fit | Fitting a stream function to the arrows, by least squares |
| flow | A wind that can't cross rock, whatever was fitted |
| sky, track, spot, cycle | The marks, their paths, one step of a path, and when each is renewed |
| room, nook, streak | Keeping a puff and a streak clear of rock |
| length, webm | A video's laps, and its file |
| grid, point, vector, shift, bounds, grain | Cells, pixels, geometry and repeatable noise |

**site/src/art/** draws a frame on a canvas.

| Module | What it has |
|-|-|
| easel | Putting a frame together |
| drawn_rock, lifted | The rock that's kept between frames, at rest and while a piece is dragged |
| pieces, mountains, relief | Drawing arranged rock, one outline, and its faces |
| clouds, puffs | Drawing the marks, and the small pictures that they're made of |
| backdrop, colors, pen | The sky and far hills, each light's colors, and helpers for a canvas |

**test/** has scripts that drive the built page from Node, each named for the rule that it checks. A Stet
page test reads one pixel at a time, and can't play a video, stall its encoder or move a pointer without
waiting for the page. The scripts look for `chromium` on the PATH, or at CHROME_PATH.

| In test/helpers/ | What it has |
|-|-|
| chromium, page | Starting the browser, and opening the page in a tab |
| in_page | What every script can call in the page, to work its controls and compare pictures |
| input | The mouse, a finger and the keys |
| video, player, encoder | Making a video, playing one, and an encoder that stalls |
| paintings | Paintings to open |
| mishaps, rock_count | Wiping a canvas or freezing the page, and counting the rock that's drawn |

The page uses Stet's look, icons, menus, dialog, toasts, tooltips, shortcuts, extra/undo, and the file
button from uploads. It leaves out extra/zoomable, since a drag has to paint and the picture is painted
whole, and tabs, since the tools share one picture and have no panels of their own. Nor does
extra/sortable fit Arrange, which moves rock freely on a canvas and has no list to put in order.
