# Stretching a Paper Fish

This web page is for people who enjoy paper window decorations. You slit a red paper fish and pull its ends, and the flat strips twist open into scales, coils and a swimming lattice. When you like what you've made, you print its pattern for real scissors.

## Starting it

The page is written in Stet, and needs Node 22.15 or later. Run this command, and open http://127.0.0.1:8080.

    stet run --watch

To put it on a host, run `stet release`, which writes the site to site/dist. Stet's pages are experimental, and this one has only been tried in Chromium.

## Your first fish

A first visit starts with a ready-made net. These steps make one of your own, and the readings are along the bottom of the window.

1. Press **New fish**, and choose **Uncut**. Cuts and Loose pieces read 0, and Thinnest bridge reads "OK".
2. Press **Stretch it**. Two threads pull on the fish, but Stretch stays at 0%, since uncut paper hardly stretches.
3. Pick **Slits**, and drag along the middle of the fish, from just behind its gold gills to the narrowest part of its tail. Cuts reads about 70, and Loose pieces is still 0.
4. A blue ring marks each place where real paper would tear, and Thinnest bridge then gives a width under 2 mm. If you have any rings, press **Widen bridges**. They go, and it reads "OK".
5. Press **Stretch it** again. The strips twist open, Stretch sways around 30%, and Average tilt is about 40°. You can also drag the tail yourself, and let it go.
6. Press **Print pattern**. The caption gives your number of cuts, and "0 loose pieces". Press **Print** for one sheet with a fish that's 257 mm long, or **Download SVG** for paper-fish.svg.

## What is proved, and what is only tested

`stet prove` proves these for any cuts:

- **The count of loose pieces follows the cuts.** The fish is divided along its cuts into small convex *shards*. Two shards are in the same piece just when a chain of uncut lengths of side joins them, however short those are. No piece is empty or counted twice, and all but one are counted as loose. The proof doesn't say that the shards fill the fish with no gap or overlap, or that their sides go clockwise. That's only tested, and a missing shard could make the count wrong.
- **The printed pattern has exactly your cuts.** Adding cuts keeps the old ones and adds just the new ones, or changes nothing if that would pass 12,000 points. Every cut is written out with exactly its own points, in order, and none is added or left out. The drawing measures exactly 100%, 75% or 50% of 264 by 176 mm, with lines of 0.3 mm for a cut and 0.6 mm for the outline. That the preview, the sheet and the file then draw this, at the size you chose, is only tested.
- **Two steps in reading a thin bridge are right.** A measured gap is scaled exactly before it's rounded down, and the thinnest of the bridges that were found is the one that's picked. Finding, measuring and marking them is only tested.
- **One rounding hardly moves a cut.** The points that are offered for a new end or bend are under 0.1 mm from the cut as it then lies. Choosing among them is only tested.

These are checked as the page runs:

- Tape and Widen bridges compare the number of loose pieces before and after, though not which pieces they are. It's proved that this check can't be skipped.
- When rounding swings part of a cut off its line, that line is saved with it. Whenever a cut is made or read, it has to be within 0.1 mm of each such line. That the right lines are saved, and none is missing, is only tested.
- Counting the pieces panics if a sum overflows, or if two shards lie on the same side of one length of a line. The proofs say nothing of a call that panics.

The compiler also checks that the page only saves a pattern through a cut, tape, a widening, Undo, Redo or New fish.

**Every other rule below is only tested,** including all of the motion and the light. `stet test --scripts` runs the tests, and needs Chromium.

| Subject | How it's tested |
|-|-|
| Pieces | On random cuts, the count is compared with a flood fill, with Euler's formula and with an exact count of faces. |
| Thin bridges | At each size, they're compared with a model that tries ways across the paper and slides their ends. Their rings are read back from the canvas. |
| Tape and widening | Random cuts are taped, widened, cut again and reloaded. Widening's 3 mm is tested for two straight cuts, single stamps and chosen cases, but not in crowds. |
| Motion | The designs and random cuts are pulled all over the window by up to three fingers, and an uncut fish by up to ten. |
| Light | The canvas's pixels are compared with the computed light and shadow of an open net. |
| Printing | Scripts look at the ink in the preview, on the sheet and in the file, at each size. They also try the preview and the sheet in each theme. |
| The page | The example above is run as it's written, the layout is tried in over a hundred windows, and New fish is compared with a model that knows whose cuts they are. |

## The rules

### Cutting

- **Knife** and **Ruler** make one cut where you drag. The knife finishes a loop that's over 6 mm across and ends within 3 mm of its start.
- **Slits**, **Scales**, **Rings** and **Spiral** stamp many cuts from a click or a drag, and cut just what their preview shows. While the pointer is under 6 CSS pixels from where it was pressed, that counts as a click. Every stamp but Spiral leaves out any cut that would cross the paper from edge to edge.
- The stamps' sliders are clear of the fish and its marks in any window of at least 320 by 480, either way round. In a narrow or short window, they sit on the sill.
- Every piece but the largest is loose, however small it is. While you cut, the fish lies flat, and its loose pieces are pale and numbered from 1. They fall to the sill once you go back to pulling.
- Cuts are kept in whole tenths of a millimeter. A cut is refused, with a message, if it would leave over 400 loose pieces, and so is any change that would give the pattern over 12,000 points.
- Escape drops a stroke that's under way. So does a turn of the screen, any change in the window's size, or a move to another window.
- The keys 1 to 8 pick a tool, S stretches or lets go, and Ctrl+Z and Ctrl+Shift+Z undo and redo.

### Pulling

- **Pull** any edge, including one that you've cut, and a thread pulls back from the other side. Two fingers work too, and **Stretch it** holds the fish open for you. Slits open when they lie across the pull.
- Drag the middle to draw it out from the glass, which opens rings and spirals. Slits and holes count as the middle.
- **Stretch** says how much farther apart the holds are than the uncut fish could reach. That's measured along the paper, so a hooked fin that only straightens doesn't count.
- An uncut fish stretches by less than half a percent, however it's pulled and by however many fingers. A net grows by over 30% while its paper strains by under half a percent on average.
- A strip tilts according to its computed bending, and its outline, brightness and shadow come from where the simulation has put it. No tilt is scripted, though a piece that's being pulled gets a slight twist all over, which picks the way that its strips buckle. Paper that's only held stays flat, and a pull on the fish doesn't move its loose pieces.
- A fish that's let go hangs upright and unfolded again within ten seconds. It's left to bounce for a second and a half. If some of it is then still turned over, it's drawn to its place harder and harder, and any kink is let slip. That never moves it at over 600 mm a second, or stretches it by half a percent on average.

### Thin bridges

- A *bridge* is a straight way across uncut paper, from a cut to a cut or to the edge, that gets no shorter when either end slides a little. Those inside loose pieces don't count.
- A bridge is *thin* if it would be printed under 2 mm wide, so one that's 3 mm at 100% is thin at 50%. The rings, the reading, the warnings and Widen bridges all go by the size that's chosen in Print pattern.
- Every thin bridge has a blue ring while you cut, and nothing else does. Print pattern and the sheet's caption warn of them, but the rings are never printed or downloaded.
- **Thinnest bridge** gives the width of the thinnest, rounded down to a tenth of a millimeter, or else "OK". It names the size if that's below 100%.

### Tape and Widen bridges

- Both only close cuts. Neither raises the number of loose pieces, and widening never lowers it.
- What's left of a cut keeps its place in the order, and always lies within 0.1 mm of where it was first cut. A design, or a pattern that was saved with no record of that, counts as first cut just as it opens. A new end is rounded so that the cut still meets just what it met, which can take a slight bend.
- A leftover that's under 1 mm long, or wholly off the paper, goes too. Widening keeps one that holds a loose piece apart.
- **Tape** closes cuts within 2.5 mm of a click or a drag, unless it only covers them beyond the edge. Its width and the lengths above are those of the full-size fish.
- **Widen bridges** closes just enough to mend every thin bridge that it can, and only within 3 mm, as printed, of whatever a cut is too near. Cuts with no thin bridge stay exactly as they were.
- Between two cuts, the later gives way if it can. If it would then have to back away from a third cut too, the earlier is tried first, except in a crowd so dense that a great many mends have already been undone.
- A bridge stays if mending it would join a loose piece back on, or would uncover a thin bridge that only a cut with none could mend. A message says which, and a second press changes nothing.

### Saving and New fish

- The pattern is saved in the browser. Undo goes back 100 steps, and forgets them at a reload or when another tab changes the pattern.
- **New fish** offers an uncut fish and three designs, which have no thin bridges at 100%. It asks first, unless your cuts are exactly those of one of the four, and one Undo brings back what it replaced.
- Keep my fish, or Escape, leaves the cuts, the tool, Undo and Redo as they were. If another tab changes the pattern while the question is open, the answer is for the fish that then shows behind it.

### Printing

- The pattern has the outline and every cut, including those of the design that you started from. The gold isn't printed, and nor is any part of a stroke that's off the paper.
- The sheet is centered on one page of A4 or Letter paper. It and its preview are black on white in every theme.
- **Size** is 100%, 75% or 50%, for a fish that's 257, 192.75 or 128.5 mm long. The lines and the caption's letters don't shrink. Below 100%, the caption and the file's name give the size.
- The size holds until a reload, for the browser's own Print too. It changes no cut, isn't a step of Undo, and doesn't resize the fish in the window.

## Limits

The motion has these limits:

- The paper doesn't collide with itself, crease or tear, so strips and fallen pieces can pass through each other. A pull raises slack flaps, and can dip the fish into the glass for up to five seconds after it ends. A narrow strip of your own may stay twisted until you pick a cutting tool, though none has in the tests.
- Below 30 frames a second, the paper moves in slow motion. Below 15, a tangled fish can take over ten seconds to unfold.
- The half percent is for the whole uncut way between two holds. One spot can give by a few percent, or by more for an instant under a bunch of fingers. Even a nick across that way can let Stretch read 1%, or 4% for a moment between close fingers. A straight ribbon that's 3 mm wide reads a steady 3%, where real paper would give about 0.
- The paper moves on a 4 mm grid, so short slits are stiffer than real ones. One under about 8 mm hardly opens, and nor may a net of slits under about 25 mm.

Cutting and mending have these:

- Cutting and pulling need a mouse, a pen or a finger. The keyboard can only pull by Stretch it.
- A very long scribble in one spot can freeze the page for minutes before it's refused.
- A stamp doesn't leave out a slit that runs exactly through both notches of the tail, at 116 mm from the fish's middle. With strips of 11 mm or more, that cuts the middle of the tail loose. The piece is counted, and Undo puts it back.
- Tape is refused, with a message, if every rounding of what's left would set a speck loose or move a cut. That takes something like three slanting cuts that cross at exactly one place, a cut that doubles back within 0.1 mm of itself, or two cuts that have been rounded onto one line.
- Where cuts are packed under 2 mm apart in every direction, widening may close most of them, and it doesn't say how much it closed. On 12,000 points like that it takes a few seconds, or up to about 18 at 50%.
- At 75% and 50%, the Net and the Carp have thin bridges. One widening mends them, and New fish then counts the cuts as your own.

The window and the printout have these:

- In the smallest sideways windows, such as 480 by 320, the hint may lie over the back fin. A message may cover buttons until it goes.
- If the page is zoomed so far out that the stage is over 8,192 pixels wide, the fish is drawn too wide, and cuts don't land under the pointer.
- While "Your changes couldn't be saved on this device" shows, the browser's own Print puts the caption and its warning on a second page at 100%. Dismiss the message, or print from Print pattern.
- The downloaded file has no warning of thin bridges.

## The code

| In site/ | Has |
|-|-|
| src/paper/ | The pattern, the tools, the exact geometry, the count of pieces, the thin bridges, tape, widening, the sizes and the printout |
| src/paper/proofs/ | The lemmas about lines, shards and seams. The claims that they add up to are on `Paper`, in pieces.stet |
| src/motion/ | The mesh, the elastic forces, the fibers that keep uncut paper from stretching, the solver, the hands, and what brings the fish home |
| src/picture/ | The camera, light, shadow and painting |
| src/toy.stet | The calls that run as Wasm |
| src/cuts.stet, studio.stet, commands.stet | The page's state, and what changes it |
| src/app.stet, stage.stet, toolbar.stet, printing.stet | Its views |
| style.css | Its styles, with tables of which layout each window gets |
| src/helpers.tests, motion/rig.tests | The steps that the tests of the page and of the motion share |
| src/paper/samples.tests, measures.tests | The tests' shared inputs, and their own ways to measure cuts |
| test/ | Scripts that try the built page in Chromium |

The tests' models and measures are independent of the code that they check, so don't merge them with it.

The page uses Stet's look, icons, undo, dialog, menus, toasts, tooltips and shortcuts. It leaves out extra/gestures and extra/zoomable, which merge all pointers into one pan or zoom, since here each finger holds its own spot of paper. It has its own union-find in place of graph's, so that the claim about pieces is proved with the rest of this code.
