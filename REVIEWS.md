# Reviews

## 2027-01-09, at 924dd05

Three small bugs. There was no wrong count of pieces, missed bridge, panic or silent loss of a pattern. Places are in millimeters from the fish's middle, with y going down.

### What was tried

All of it was on the release build, in headless Chromium, with mouse, touch and key events.

- 423 random sessions of cutting, taping, widening and pulling, at all three sizes. About half were crowds: repeated stamps, hatching, coils and fringes. The loose pieces and the thinnest bridge were compared with models written for this review. The bridge was compared exactly where no piece was loose, and otherwise only as a bound. Each widening was checked for the count, the 0.1 mm, the 3 mm, sound cuts and a second press.
- Undo and Redo, keys in the dialogs and the menu, Escape, Keep my fish, reloads, Back after another page changed the pattern, a save cut short, and full storage.
- PDFs on A4 and Letter, with the dialog open and closed, from phone windows, with large fonts and in dark themes. The SVG file at each size, and the ticket's case 6.
- 400 and 401 loose pieces, the longest cuts, widening up to 9,000 points of hatching (5 seconds at most), and two close fingers on an uncut fish.

### Bugs

**1. Repeated clicks of Tape move a cut off its line.**

- Input: on an uncut fish, rule (-100, 0) to (50, 1.8). Click Tape 20 times, at (-100, 0), (-97.5, 0) and so on to (-52.5, 0).
- Right: what's left starts within 0.1 mm of the ruled line, at about (-50, 0.6). README.md says that tape only closes cuts, that what's left "moves by 0.1 mm at most", and that the printout has exactly the player's cuts. One drag over the same places gives (-50.1, 0.6).
- Seen: the printout has (-50, 0) to (50, 1.8), which starts 0.6 mm off the line and runs through paper that was never cut. Each click stays within 0.1 mm, but they add up. On a cut to (50, 2), four clicks are enough to pass the limit.

**2. The preview is blank in a dark high-contrast theme.**

- Input: turn on forced colors with a dark scheme, as Windows' contrast themes do, and open Print pattern. This was emulated, with `forced-colors: active` and `prefers-color-scheme: dark`.
- Right: the preview shows the outline and the cuts, as it does in the ordinary dark theme.
- Seen: the frame is solid black, with no fish, while the rest of the dialog reads well. The PDF is right unless background graphics are on, which fills its page with black too.

**3. After a save fails, the browser's own Print takes two pages.**

- Input: fill the site's local storage, and rule (0, 0) to (30, 0) on an uncut fish. "Your changes couldn't be saved on this device" shows. Leave it there, and use the browser's own Print at 100%.
- Right: one page, since the ticket says "At every size, the sheet takes one page of A4 or Letter."
- Seen: two pages, on both papers. The fish is on the first, and the caption, which is where thin bridges are warned of, is alone on the second. It's one page after Dismiss, from Print pattern, or at 75% or 50%.

### For the owner to decide

- **Should the downloaded file warn of thin bridges?** It has no caption, so someone who's sent a file with a 0.1 mm bridge isn't told. The dialog and the printed sheet do warn.
- **Should Widen bridges say how much it closed?** Twenty slits, 60 mm long and 3.5 mm apart, are sound at 100%. Widening at 50% removes ten of them whole, with no message. A reload then goes back to 100% and forgets Undo, so they're gone from the full-size fish too.
- **Is the freeze on a long scribble still acceptable?** It can be well over README.md's 12 seconds. In a spot 13 mm across, 7,200 smooth moves of the knife took 28 seconds to refuse. 3,600 random jumps, which are rougher than a hand's, took 163.
- **May a message cover the main buttons until it goes?** At 360 by 640, "Some bridges are still thin" hides the lower half of Close, Download SVG and Print. At 1280 by 800, messages cover Stretch it.
