# Reviews

## 2027-01-09, at 924dd05

Three small bugs. There was no wrong count of pieces, missed bridge, panic or silent loss of a pattern. Places are in millimeters from the fish's middle, with y going down.

### What was tried

All of it was on the release build, in headless Chromium, with mouse, touch and key events.

- 423 random sessions of cutting, taping, widening and pulling, at all three sizes. About half were crowds: repeated stamps, hatching, coils and fringes. The loose pieces and the thinnest bridge were compared with models written for this review. The bridge was compared exactly where no piece was loose, and otherwise only as a bound. Each widening was checked for the count, the 0.1 mm, the 3 mm, sound cuts and a second press.
- Undo and Redo, keys in the dialogs and the menu, Escape, Keep my fish, reloads, Back after another page changed the pattern, a save cut short, and full storage.
- PDFs on A4 and Letter, with the dialog open and closed, from phone windows, with large fonts and in dark themes. The SVG file at each size, and the ticket's case 6.
- 400 and 401 loose pieces, the longest cuts, widening up to 9,000 points of hatching (5 seconds at most), and two close fingers on an uncut fish.

### Bugs

**1. Repeated clicks of Tape move a cut off its line.**

- Input: on an uncut fish, rule (-100, 0) to (50, 1.8). Click Tape 20 times, at (-100, 0), (-97.5, 0) and so on to (-52.5, 0).
- Right: what's left starts within 0.1 mm of the ruled line, at about (-50, 0.6). README.md says that tape only closes cuts, that what's left "moves by 0.1 mm at most", and that the printout has exactly the player's cuts. One drag over the same places gives (-50.1, 0.6).
- Seen: the printout has (-50, 0) to (50, 1.8), which starts 0.6 mm off the line and runs through paper that was never cut. Each click stays within 0.1 mm, but they add up. On a cut to (50, 2), four clicks are enough to pass the limit.

**2. The preview is blank in a dark high-contrast theme.**

- Input: turn on forced colors with a dark scheme, as Windows' contrast themes do, and open Print pattern. This was emulated, with `forced-colors: active` and `prefers-color-scheme: dark`.
- Right: the preview shows the outline and the cuts, as it does in the ordinary dark theme.
- Seen: the frame is solid black, with no fish, while the rest of the dialog reads well. The PDF is right unless background graphics are on, which fills its page with black too.

**3. After a save fails, the browser's own Print takes two pages.**

- Input: fill the site's local storage, and rule (0, 0) to (30, 0) on an uncut fish. "Your changes couldn't be saved on this device" shows. Leave it there, and use the browser's own Print at 100%.
- Right: one page, since the ticket says "At every size, the sheet takes one page of A4 or Letter."
- Seen: two pages, on both papers. The fish is on the first, and the caption, which is where thin bridges are warned of, is alone on the second. It's one page after Dismiss, from Print pattern, or at 75% or 50%.

### For the owner to decide

- **Should the downloaded file warn of thin bridges?** It has no caption, so someone who's sent a file with a 0.1 mm bridge isn't told. The dialog and the printed sheet do warn.
- **Should Widen bridges say how much it closed?** Twenty slits, 60 mm long and 3.5 mm apart, are sound at 100%. Widening at 50% removes ten of them whole, with no message. A reload then goes back to 100% and forgets Undo, so they're gone from the full-size fish too.
- **Is the freeze on a long scribble still acceptable?** It can be well over README.md's 12 seconds. In a spot 13 mm across, 7,200 smooth moves of the knife took 28 seconds to refuse. 3,600 random jumps, which are rougher than a hand's, took 163.
- **May a message cover the main buttons until it goes?** At 360 by 640, "Some bridges are still thin" hides the lower half of Close, Download SVG and Print. At 1280 by 800, messages cover Stretch it.

## 2027-01-09, at e957bed

Four more small bugs. There was no panic or lost pattern. This review looked at the motion, the stamps, input and layout. The three bugs above weren't tried again, and no code has changed since.

### What was tried

Each bug was seen on the release build, in headless Chromium. The random runs called the same source from a native program.

- 314 random patterns, 80 of them uncut, each yanked three times by one to five fingers and then left for ten seconds. Nothing blew up, and no uncut fish read over 0.26%. Also 200 straight drags of an uncut fish, and pulls on a ribbon, lengthwise slits, 306 loose pieces and 5,900 nicks.
- 80,000 single stamps of Slits, Scales and Rings on an uncut fish, to see if any sets a piece loose. One did, in the way of bug 2.
- Over 50 window sizes from 320 to 1920 pixels wide, and a page that's zoomed far out.
- Keys from a focused slider or a disabled button, the number pad, Caps Lock and other layouts. A second button or finger, a canceled touch, and a turn of the screen, each during a stroke.
- A second tab that opens, cuts during the first one's stroke, or cuts while the first is frozen.
- The browser's own Print with the menu, the New fish question, a tooltip or Widen bridges' message showing. Each took one page.

### Bugs

**1. One drag can leave the whole fish belly-up or folded over.**

- Input: at 1280 by 800, on an uncut fish, pull the tail from (111, 64) straight to (-140, -100), hold it for a moment, and let go. Or pull the back fin from (-20, -76) by way of (100, -80), (150, 0) and (100, 90) to (0, 110).
- Right: it springs back and hangs as it did. SPEC.md has a released fish bounce and ripple, and README.md says that the paper doesn't crease. Its limits only allow for a twisted strip, and this fish has no strips.
- Seen: after the first drag, it was still swimming upside down 30 seconds later, in 2 tries of 4. After the second, it lay folded lengthwise with half of it hidden, in 2 tries of 4, and was still so after a minute in the one that was left that long. Stretch it opened that fold. It depends on the timing: 2 of the 200 straight drags, and 14 of the 80 yanked uncut fish, left some paper over 100 mm out of place.

**2. A stamp of slits can cut the middle of the tail off.**

- Input: on an uncut fish, pick Slits, set Strip width to 11, 12 or 14 mm, and click at (116, 0). At 1280 by 800, that's the pixel (1016, 384).
- Right: no loose piece. README.md says that a stamp of slits "leaves out any cut that would cross the paper from edge to edge".
- Seen: the middle slit runs through both notches of the tail, at (116, -29) and (116, 29), and the lobe between them comes loose. The count of 1 is right, and Undo puts it back. It's rare, since the row has to land on just that tenth of a millimeter.

**3. In a short desktop window, the sliders cover the front fin and hide a mark.**

- Input: at 1024 by 500, rule (-22, 78) to (-20, 81) on an uncut fish, which reads "1.1 mm". Pick Slits.
- Right: the ring shows, as it does with Ruler. README.md says that while you cut, each thin bridge has a blue ring around it. The ticket had the same fault mended on phones.
- Seen: the sliders lie over the tip of the fin and its ring, so the reading warns of a bridge that can hardly be found. At 1280 by 560 they cover over half of the ring. They also overlap the fish at 1280 by 600, 1024 by 600, 960 by 540, 500 by 500 and 480 by 320.

**4. Zoomed far out on a large screen, cuts don't land under the pointer.**

- Input: zoom to 25% in a window that's 2560 pixels wide. This was emulated, as 10,240 by 5,200 CSS pixels at a ratio of 0.25. Rule a line across the middle of the stage, with its own middle there.
- Right: the whole fish shows, and the cut lies under the drag, as README.md says it does.
- Seen: the fish is drawn a quarter too wide and off to the right, with the end of its tail out of view. The cut shows about 300 of the screen's pixels to the right of the drag.

### For the owner to decide

- **Should a turn of the screen drop a stroke that's under way?** Draw the knife from (0, 0) to (40, 0) at 1280 by 800, change to 800 by 1280, move 2 mm more, and lift. The cut goes on to (-79.3, -115.5), right across the back. Undo takes it away. It was emulated, and a real phone may cancel the touch first.
- **May a narrow strip stretch like rubber?** Cut away the body from x = -80 to 80, all but a straight ribbon from y = -1.5 to 1.5, in pieces small enough that the head and tail stay up. Stretch it then reads a steady 3%, where real paper would give about 0. README.md names this gap, but gives 1% for a nick, and more only "for a moment".
