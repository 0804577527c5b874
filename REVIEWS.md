# Reviews

## 2027-01-09, at de6cb0e

Two bugs were found. Both were seen on the released site, in Chromium.

### 1. On an upright phone, the plate jumps under the finger, and the next tap can cost a peephole

**Input.** A touch screen of 390 by 664, with nothing saved. On plate 26, mark B4, D9, G2 and I8,
choose Scratch, and scroll to the foot of the page, where "Suggest a square" is. The whole plate is
still in view. Tap the mark on I8 to lift it, and 0.7 seconds later tap the same spot to put it back.

**Right.** The plate stays where it is, the mark goes back on I8, which is ringed, and four peepholes
remain. That's what happens at 390 by 844 with no scroll. README.md says that a press right on a ring
or a mark never costs a peephole, and the player hasn't moved their finger or the page.

**Seen.** At the first tap the plate drops 92 pixels, which is nearly three rows. The second tap
scratches square H5 to I6, and three peepholes remain. That can't be taken back.

- With Mark in hand, a double tap on D9 moves that mark to D6, and saves it.
- The plate also jumps when the suggested square is scratched, so it happens in plain use of the
  button. It's 92 pixels, or 136 if a look-alike is showing.
- It's the same at 375 by 667 and at 360 by 640. At 390 by 844 the jump is 17 pixels, or 61 with a
  look-alike. It didn't move on a phone on its side.

### 2. The same marks fit or don't, by the order in which they were put down

**Input.** On plate 52, with nothing saved, mark F4, H9, E1, C4 and B9, in that order. Then lift F4,
and put it back.

**Right.** The same advice both times, since the marks, the peepholes and the length are the same.
README.md says that look-alikes follow from just those and the count of pins.

**Seen.** First it says "It fits, but so do 2 others", and offers both buttons. Afterward it says
"Something’s off", and the wipe asks with "Your film doesn’t match the peepholes". Two films tie
exactly on these marks. Such marks are never the pins, so it misleads but can't lose a plate unasked.
To see the dashed film change, mark C3, C7, G3 and G7 on plate 26, and then the same from G7 back.

### For the owner to decide

- **The suggestion can be a square that another beats, at no risk.** This bears on the question in
  README.md. On plate 90, scratch square H6, and mark D2, D5, D9, I4 and I8. It suggests A4, which
  leaves two of the four answers whichever is right. C4 never leaves more than two, and for half the
  answers leaves one. Here A4 gives "It fits, but so does 1 other", and C4 gives "It all fits".
  Choosing C4 would give nothing away. Of 305 suggestions, 7 were like this, and in 41 some other
  square would have left fewer on the real film.
- **A save that can't be read is passed over without a word.** With the saved text cut short by hand,
  the page opened as a new game, and showed no notice. The next move set the old text aside under
  another key, which the page never offers. I found no way for play to damage a save.
- **A check that can't start never says so.** With the worker's script unreachable, the page stays at
  "Checking for other answers", as README.md says, and every wipe asks. It recovered once the script
  was back.
- **Two tabs can lose a move,** as README.md says and the owner has accepted. It happened in one of
  five tries at the same instant, and in none at 20 or 100 milliseconds apart.

### Tried, and found right

- A solver written apart from this code, over every set of three, four and five points. It agreed on
  all hundred lengths, that no plate is nearly tied, on the answers in 575 positions with peepholes
  spent at random, and on 305 suggestions by the worst case.
- In the browser, the pins fit on all hundred plates, and the slowest check took 1.5 seconds. Quick
  runs of scratches or of plates didn't make checks pile up.
- 54 games by mouse and by touch that took a suggestion, and then about 1,300 random presses, drags
  and keys, before and after the wipe. Asking never changed the save, each suggestion ruled an answer
  out, "It all fits" was said only of the pins, and nothing panicked.
- Double clicks and held keys on the wipe, also where "Wipe it" comes up under the finger. Two tabs,
  one of them frozen. A browser killed after a move, and after a repaint. Odd plate numbers in the
  address, and the site served from a folder.

Not tried: any other browser, a real phone or a real screen reader.

## 2027-01-09, a second look, at 7b45a38

Four more bugs were found, and the last three are small. All were seen on the released site, in
Chromium, at 1280 by 800 with nothing saved. The code hasn't changed since the review above, so its
two bugs are still open.

### 1. After the browser's graphics restart, the grid is gone and nothing drawn is ever rubbed out

**Input.** On plate 26, mark B4 and D9. Make Chromium's graphics process restart, as a driver reset
would. I sent the DevTools command `Browser.crashGpuProcess`, and the canvas then had its
`contextlost` and `contextrestored` events. Press "Next plate", and then press the mark on D9.

**Right.** The plate is drawn as before. Plate 27 has its grid, one peephole and no marks. README.md
says that no square but an open one shows the film, that no mark but the player's is drawn, and that
a press right on a mark never costs a peephole.

**Seen.** The grid, its points and its labels are gone, with no notice. Plate 27 shows plate 26's
marks, peephole, ruler and ring along with its own, so two rulers seem to cross. The press on the old
mark scratches square C8 to D9, and three peepholes remain.

- With no change of plate, a lifted mark stays on show, and each point that the mouse passes over
  with Mark in hand keeps a solid red disc.
- It was still so half a minute later, and came right when the window was resized.
- It happens with the accelerated canvas and with the software one.

### 2. A fork that's dragged away and back doesn't stay where it was

**Input.** On plate 1, scratch square E4, choose Fork, and press where the two rulers cross. A2, C7 and
H4 are ringed. Take hold of the fork inside its disc, 18 pixels to the right of its center. Drag it
100 pixels to the right, and let go on the very pixel where the drag began.

**Right.** Nothing changes. README.md says "A mark or a fork that's dragged away and back stays where
it was."

**Seen.** The fork ends a quarter of a step off the crossing, and C7, which is a pin, loses its ring.
The same done on plate 26, with square D8 open and the fork on the crossing, rings E5, which isn't a
pin. A fork that's held by its center does go back.

### 3. With high contrast on, the name of the tool in hand can't be read

**Input.** Turn on forced colors, which is what Windows' contrast themes do, and choose Mark. I used
Chromium's emulation of them.

**Right.** The chosen tool's name is at least as easy to read as the other two.

**Seen.** "Mark" is white on pale pink in the light theme, and black on dark brown in the dark one.
Its icon and its border still show.

### 4. After a refused move, the advice doesn't follow a dragged mark

**Input.** On plate 1, mark A2, C7 and H5, and press E5. It says "No marks left", and to drag a mark.
Drag the mark from H5, and hold it over H4.

**Right.** "It all fits". README.md says "While a mark is dragged, the advice is about where it's
held, as the lengths are."

**Seen.** The lengths say "Same length", but the advice stays at "No marks left" until it's let go.

### The plate jumps on a laptop too

This adds to the first bug of the review above, whose fix should cover it. Take its steps with a
mouse, in a window of 1366 by 650. The plate drops 33 pixels and moves 7 to the right, as the scroll
bar goes, and the second click scratches square H7 to I8. It drops 77 pixels if a look-alike is
showing, and 83 or 127 at 1280 by 600. It didn't move at 1536 by 730 or 1280 by 800.

### For the owner to decide

- **A pinch or a swipe on the plate spends a peephole.** Each plate opens with Scratch in hand. On
  plate 26 at 390 by 664, two fingers spread to zoom in didn't zoom, and scratched the square where
  the first one ended. A swipe up, to reach "Suggest a square", didn't scroll, and scratched another.
  README.md says that a drag aims a tool, but a player who pinches is hardly aiming.
- **"Same length" stays while a pin is pulled.** Win plate 1, and pull H4 to I9. The readouts say
  11.71 and 10.57, with "Same length" under the second. That's true only of the film at rest.
- **Back can seem to do nothing.** Open the page with no plate in the address, go on to plate 2, make
  a move, reload and go Back. It's plate 2 again, since that's now the last one played.

### Tried, and found right

- On all hundred plates, the pins fit every square and the length in whichever order they're marked.
  So the second bug of the review above can't spoil a right answer.
- For every pair of squares that show film, on every plate: each wall seen has one ruler that covers
  it, its pins are ringed, and a fork on its junction runs along the other two walls.
- Storage that's full or blocked shows a notice, and play goes on. Once there's room, the next move
  saves the earlier ones too. A save outlasts a restart or a kill after the clock is set back a day.
  An earlier release's save is carried over, and stays gone after a repaint.
- Coming Back to the page after another tab has played. The tools' keys with nothing focused, with
  Shift, and behind the wipe's question. A pen, the other mouse buttons, and a press on a zoomed page.
- "Repaint" never comes up under a double click on "Repaint every plate", at 15 sizes of window.
- With all hundred wiped, each tile has its own film, and the longest pause was 0.4 seconds with the
  processor slowed four times.
- 20 sizes of window, from 280 to 3840 pixels wide. At 280 the page scrolls 9 pixels sideways. In the
  three that are under 560 wide and at most 400 tall, the plate, the lengths and the tools can't all
  show at once.

Not tried: any other browser, a real phone, a real screen reader or a real driver reset.
