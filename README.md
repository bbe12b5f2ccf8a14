# Stretching a Paper Fish

Slit a red paper fish and pull its ends, and the flat strips twist open into scales, coils and a swimming lattice. Then print the pattern for real scissors.

It's a web page that draws on a 2D canvas, written in Stet. Stet's pages are experimental, and this one has only been tried in Chromium.

    stet run --watch       # serves it at http://127.0.0.1:8080
    stet prove             # proves the claims
    stet test --scripts    # needs Node 22.15 or later, and Chromium
    stet release           # writes the site to site/dist

## How to use it

- **Pull** any edge, including one that you've cut, and a thread pulls back from the other side. Drag the middle to draw it out from the glass, which opens rings and spirals. Slits and holes count as the middle. Two fingers work too. **Stretch it** holds the fish open for you.
- The **Stretch** reading says how much farther apart the holds are than the uncut fish could reach. That's measured along the paper, so a hooked fin that only straightens doesn't count.
- **Knife** and **Ruler** make one cut. **Slits**, **Scales**, **Rings** and **Spiral** stamp many from a click or a drag. While a stamp's pointer is under 6 CSS pixels from where it was pressed, it counts as a click there. Slits open when they lie across the pull. The stamps' sliders are clear of the fish and its marks in any window of at least 320 by 480, either way round. In a narrow or short one, they sit on the sill.
- While you cut, the fish lies flat, and its loose pieces are pale and numbered. They fall to the sill once you go back to pulling.
- **Thinnest bridge** gives the width of the narrowest bridge under 2 mm, which real paper would tear at, or "OK". While you cut, each such bridge has a blue ring around it, and Print pattern warns of them.
- **Tape** closes cuts again, within 2.5 mm of a click or a drag. **Widen bridges** closes just enough of them to mend every thin bridge that it can.
- **New fish** has an uncut one, and three designs, with no thin bridges at 100%. It asks first, unless your cuts are exactly those of one of the four, and one Undo brings back what it replaced. A first visit starts with the net.
- **Print pattern** prints it on one page of A4 or Letter paper, or downloads it as SVG.
- **Size,** in Print pattern, is 100%, 75% or 50%, for a fish that's 257, 192.75 or 128.5 mm long. The lines and the caption's letters don't shrink. Below 100%, the caption and the file's name give the size. It holds for the browser's own Print too, and until a reload. Choosing it changes no cut, isn't a step of Undo, and leaves the fish in the window as large as it was.
- **Bridges are measured as they'll be printed.** One that's 3 mm wide at 100% is 1.5 mm at 50%, and would tear. So the rings, the reading, the warnings and Widen bridges all go by the chosen size, and the reading names it if it's below 100%.

The keys 1 to 8 pick a tool, S stretches or lets go, Ctrl+Z and Ctrl+Shift+Z undo and redo, and Escape drops a stroke. So does a turn of the screen, or any change in the window's size. The pattern is saved in the browser. Undo goes back 100 steps, and forgets them at a reload, or when another tab changes the pattern.

## The rules that it keeps

### The number of loose pieces matches what the cuts really separate

Every piece but the largest is loose, however small it is. Cuts are kept in whole tenths of a millimeter, and their crossings are worked out exactly. The fish is divided into small convex *shards* along them, and a *seam* is any length of side that two shards share and no cut runs along.

- **Proved,** for any cuts: nothing is held together across a cut, and any seam holds its two shards together, however short it is. So two shards are in the same piece just when a chain of seams joins them. No piece is empty or counted twice, and all but one are counted as loose.
- **Where the proof stops:** it doesn't say that the shards fill the fish with no gap or overlap, or that their sides go clockwise. If a shard went missing, the count could be wrong with every claim still true. It also says nothing of a call that panics.
- **Checked on every call:** no two shards lie on the same side of one length of a line, and no sum overflows. Either would panic rather than miscount.
- **Only tested:** that the shards do fill the fish. On random cuts, the count is compared with a flood fill, with Euler's formula, and with an exact count of the faces that the cuts and the outline make. That last test has bent cuts that cross the edge, end on it and run along it. Tests also check that the moving paper comes apart into just those pieces, that the largest stays up, that the page shows the count and numbers the pieces from 1, and that the limits below are exact.

### A strip tilts according to its computed bending

The paper is simulated in three dimensions, as a sheet that's very hard to stretch and easy to bend. No tilt is drawn in or scripted, though a piece that's being pulled gets a slight twist all over. That picks which way its strips buckle, and also raises its slack flaps. Each patch's outline, brightness and shadow come from where the simulation has put it.

- **Proved:** nothing.
- **Only tested:** a net grows by over 30% while its paper strains by under half a percent on average, and its strips tilt further as the pull grows. Paper that's held but not pulled stays flat, and a pull on the fish doesn't move its loose pieces. The designs, and stamped rows, unfold again after they've been held open, and five seconds after a fish is let go, the glass stops it again. Patches are drawn as narrow as their tilt makes them, and steep ones are brighter or darker as they face the lamp or turn from it. Each whole patch of an open net has exactly the mean tone of its corners, even if one glints. The canvas's own pixels are compared with the computed light and shadow of an open net.

### A fish that's let go hangs upright and unfolded again

That takes under ten seconds, after any pull. A fish that only bounces is left to itself. If some of it is still turned over after a second and a half, it's drawn to its place harder and harder, which turns it back and rolls its folds out. If a kink outlasts that, the paper gathers until the kink slips, though it stays as hard to stretch. These are only forces, so the simulation still works out every move and every tilt.

- **Proved:** nothing.
- **Only tested:** the designs and random cuts are pulled all over the window by up to three fingers, and caught again on their way back. Ten seconds later, every patch faces the room, at its full size and near its place, and still ripples in a breeze. On the way, the paper grows by under half a percent on average, and after the first second and a half, none of it moves at over 600 mm a second.

### An uncut fish stretches by less than half a percent

That holds for a pull on any edge, in any direction, and by any number of fingers, however close they are. The patches alone would give more, and stiffer ones would be too slow to twist open. So wherever no cut crosses the shortest way between two holds, stiff fibers along that way take the load, and a step of the simulation that leaves them over 0.3% too long is corrected again.

- **Proved:** nothing.
- **Only tested:** the reading stays under half a percent while the fish is yanked by the tips of its fins, all around its edge, by its middle, at random, and by two fingers side by side. Under bunches of up to ten fingers, and between the closest spots that can be held, the held paper itself is measured after every step. With one finger, the paper between the hand and its thread is also traced over every bend, and grows by less than that too.

### The printed pattern has exactly the cuts that the player made

It has the outline and the cuts, including those of the design that the player started from, all at the one size that was chosen. The gold is only paint, and isn't printed. Any part of a stroke that's off the paper is clipped.

- **Proved:** adding cuts keeps the old ones and adds just the new ones, or changes nothing if that would pass 12,000 points. Every cut is written out for printing with exactly its own points, in order, and none is added or left out. The drawing's width and height come to exactly 100%, 75% or 50% of 264 by 176 mm, and its lines to 0.3 mm for a cut and 0.6 mm for the outline.
- **Where the proof stops:** at those points and measures. It doesn't say that the preview, the sheet or the file draws them at the size you chose, or that they show at all.
- **Only tested:** that a drag's cut lies where it was drawn, even if it runs far off the paper, and that a stamp cuts just what its preview showed, whether or not the click slips. So are dropping a stroke when the window changes, undo, saving, how long a size stays chosen, and putting those points and measures in the page and the SVG file. At each size, site/test/printed.mjs looks at the ink in the preview, under the print styles and in the file: the whole outline and each cut show at that scale, and nothing else does but the caption. It measures the lines on the sheet and in the file, and checks that the sheet is centered and takes one page of A4 or Letter. site/test/themes.mjs checks that the preview is the same in dark and high-contrast themes, and that the sheet is then still black lines on an unfilled page, with backgrounds printed.

### Every thin bridge is marked and warned of, and nothing else is

A bridge is a straight way across uncut paper, from a cut to a cut or to the edge, that gets no shorter when either end slides a little. It's thin if it's under 2 mm at the chosen size, and those inside loose pieces don't count. Bridges and their widths are worked out exactly. The sheet's caption warns of them too, but the marks are never printed or downloaded.

- **Proved:** two small steps. A measured gap is scaled to a size exactly, and only then rounded down to a tenth of a millimeter. Of the thin bridges that were found, the thinnest is the one that's picked for the reading and the warnings.
- **Only tested:** the rule itself, which takes finding every thin bridge, measuring it at the size you chose, and showing its ring and the warnings. On crowded cuts, cuts that touch the edge and stamps on top of each other, the bridges are compared at each size with a model that tries ways across the paper and slides their ends. Tests also check that each is inside a ring, read the rings back from the canvas, check that no slider covers one in over a hundred sizes of window, and read the warnings in the dialog and under the print styles, as the size changes too.

### Tape and Widen bridges only close cuts

Neither raises the number of loose pieces, and widening never lowers it. What's left of a cut keeps its place in the order, and however often you tape or widen, it lies within 0.1 mm of where it was first cut. For that, a step that rounding has swung is saved with the step that it came from. A design, or a pattern that was saved without those, counts as first cut just as it opens. A new end is rounded so that it still meets just what it met, which can take a slight bend. Leftovers under 1 mm long, or wholly off the paper, go too, except that widening keeps one that holds a loose piece apart. Tape that only covers cuts beyond the edge closes nothing. These lengths, and the tape's width, are those of the full-size fish.

Widening closes a cut only within 3 mm, as printed, of whatever it's too near. Cuts with no thin bridge stay exactly as they were, and never give way to an outer one. Between two cuts the later gives way, if it can. If it would then have to back away from a third cut as well, the earlier is tried first, except in a crowd so dense that a great many mends have already been tried and undone. A bridge stays if mending it would join a loose piece back on, or would uncover another thin bridge that only a cut with none could mend. A message says which, and a second press changes nothing.

- **Checked on every call:** the number of loose pieces, before and after. Tape that would raise it is refused, and a mend that would change it is left out. It's proved that this check can't be skipped. It only compares the number, and not which pieces are loose.
- **Checked whenever a cut is made or read:** each swung step is under 0.1 mm from the step that's saved with it. That this is the step that was first cut, and that no swung step lacks one, is only tested, on random sessions of tape, widening, cutting again and reloading.
- **Proved:** one rounding puts a new end or bend under 0.1 mm from the cut as it then lies.
- **Only tested:** all the rest. On random cuts, what's left lies along the old cuts and in their order, the pieces are counted again as faces, tape closes just what it covers, widening leaves sound cuts alone, and a second press changes nothing. The 3 mm is tested for any two straight cuts, for single stamps and for chosen cases, but not in crowds. The random widenings are tried at each size. site/test/largest.mjs tapes and widens patterns of nearly 12,000 points in a browser, at 100% and 50%.

### New fish never replaces your own cuts unless you agree

Keep my fish, or Escape, leaves the cuts, the tool, Undo and Redo as they were. If another tab changes the pattern while the question is open, the answer is for the fish that now shows behind it.

- **Checked by the compiler:** the page only saves a pattern by way of a cut, tape, a widening, Undo, Redo, or the one function that New fish calls.
- **Only tested:** that this function asks, and heeds the answer. Random cuts, picks, answers, undos, reloads and other tabs' saves are compared with a model that knows whose cuts they are.

## Limits

- Cutting and pulling need a mouse, a pen or a finger. The keyboard can only pull by Stretch it.
- The paper doesn't collide with itself, crease or tear, so strips and fallen pieces can pass through each other. While it's pulled, and for a few seconds after, it can dip into the glass too. A pull raises slack flaps. A narrow strip of your own may stay twisted until you pick a cutting tool, though none has in the tests.
- Below 30 frames a second, the paper moves in slow motion. A tangled fish needs up to about five seconds at full speed, so below 15 frames a second it can take over ten.
- The half percent is for the whole way between two holds. A single patch can give by a few percent, as at the root of a fin, or by more for an instant under a bunch of fingers. A way that any cut crosses has no fibers, so even a nick can let the reading show 1%, or 4% for a moment between close fingers. A narrow ribbon gives more: a straight one that's 3 mm wide reads a steady 3%, where real paper would give about 0.
- It moves on a 4 mm grid, so short slits count and print, but are stiffer than in real paper. One under about 8 mm hardly opens, and nor may a net of slits under about 25 mm.
- A cut is refused, with a message, if it would leave over 400 loose pieces or a pattern of over 12,000 points. So is tape or a widening that would pass 12,000 points.
- A very long scribble in one spot can freeze the page for minutes before it's refused. In a spot about 13 mm across, 7,200 smooth moves of the knife took 28 seconds, and 3,600 random jumps took 163.
- Tape is refused, with a message, if no rounding of what's left avoids setting a speck loose. That takes something like three slanting cuts that cross at exactly one place, between the tenths of a millimeter, or a cut that doubles back within a tenth of itself. It's also refused where two cuts that were made 0.1 mm or more apart have been rounded onto one line, and no new end would be near to both.
- Where cuts are packed under 2 mm apart in every direction, widening may close most of them. On 12,000 points like that it takes a few seconds, and took up to 18 at 50%.
- At 75% and 50%, the Net and the Carp have thin bridges. One widening mends them, and New fish then counts the cuts as your own.
- A Net or a Carp that was saved before they lost their thin bridges opens unchanged, so New fish counts it as your own.
- The knife closes a loop that's over 6 mm across, and ends within 3 mm of its start. A stamp of slits, scales or rings leaves out any cut that would cross the paper from edge to edge. Both show in the preview as you drag.
- A stamp misses one such cut: a slit that runs exactly through both notches of the tail, at 116 mm from the fish's middle. With strips of 11 mm or more, that cuts the middle of the tail loose. It's counted, and Undo puts it back.
- While "Your changes couldn't be saved on this device" shows, the browser's own Print takes two pages at 100%, with the caption and its warning on the second. It takes one after Dismiss, from Print pattern, or at a smaller size.
- Zoomed far out on a large screen, as at 25% in a window 2,560 pixels wide, the stage is wider than the canvas's 8,192 pixels. The fish is then drawn too wide and off to the right, and cuts don't land under the pointer.
- In the smallest sideways windows, such as 480 by 320, the hint may lie over the back fin.
- The downloaded file has no warning of thin bridges, and Widen bridges doesn't say how much it closed. A message may cover buttons until it goes.

## The code

| In site/src | Has |
|-|-|
| paper/ | The pattern, the tools, the exact geometry, the count of pieces, the thin bridges, tape, widening, the sizes and the printout |
| paper/proofs/ | The lemmas about lines, shards and seams. The claims that they add up to are on `Paper`, in paper/pieces.stet |
| motion/ | The mesh, the elastic forces, the fibers, the solver, the hands that hold the paper, and what rights it afterward |
| picture/ | Light, shadow and painting |
| toy.stet | The calls that run as Wasm |
| cuts.stet, studio.stet, commands.stet | The page's state, and what changes it |
| app.stet, stage.stet, toolbar.stet, printing.stet | Its views |

The page uses Stet's look, icons, undo, dialog, menus, toasts, tooltips and shortcuts. It leaves out extra/gestures and extra/zoomable, which merge all pointers into one pan or zoom, since here each finger holds its own spot of paper. It has its own union-find in place of graph's, so that the claim about pieces is proved with the rest of this code.
