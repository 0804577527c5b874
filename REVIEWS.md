# Reviews

## 2027-01-09, at de6cb0e

Two bugs were found. Both were seen on the released site, in Chromium.

### 1. On an upright phone, the plate jumps under the finger, and the next tap can cost a peephole

**Input.** A touch screen of 390 by 664, with nothing saved. On plate 26, mark B4, D9, G2 and I8,
choose Scratch, and scroll to the foot of the page, where "Suggest a square" is. The whole plate is
still in view. Tap the mark on I8 to lift it, and 0.7 seconds later tap the same spot to put it back.

**Right.** The plate stays where it is, the mark goes back on I8, which is ringed, and four peepholes
remain. That's what happens at 390 by 844 with no scroll. README.md says that a press right on a ring
or a mark never costs a peephole, and the player hasn't moved their finger or the page.

**Seen.** At the first tap the plate drops 92 pixels, which is nearly three rows. The second tap
scratches square H5 to I6, and three peepholes remain. That can't be taken back.

- With Mark in hand, a double tap on D9 moves that mark to D6, and saves it.
- The plate also jumps when the suggested square is scratched, so it happens in plain use of the
  button. It's 92 pixels, or 136 if a look-alike is showing.
- It's the same at 375 by 667 and at 360 by 640. At 390 by 844 the jump is 17 pixels, or 61 with a
  look-alike. It didn't move on a phone on its side.

### 2. The same marks fit or don't, by the order in which they were put down

**Input.** On plate 52, with nothing saved, mark F4, H9, E1, C4 and B9, in that order. Then lift F4,
and put it back.

**Right.** The same advice both times, since the marks, the peepholes and the length are the same.
README.md says that look-alikes follow from just those and the count of pins.

**Seen.** First it says "It fits, but so do 2 others", and offers both buttons. Afterward it says
"Something’s off", and the wipe asks with "Your film doesn’t match the peepholes". Two films tie
exactly on these marks. Such marks are never the pins, so it misleads but can't lose a plate unasked.
To see the dashed film change, mark C3, C7, G3 and G7 on plate 26, and then the same from G7 back.

### For the owner to decide

- **The suggestion can be a square that another beats, at no risk.** This bears on the question in
  README.md. On plate 90, scratch square H6, and mark D2, D5, D9, I4 and I8. It suggests A4, which
  leaves two of the four answers whichever is right. C4 never leaves more than two, and for half the
  answers leaves one. Here A4 gives "It fits, but so does 1 other", and C4 gives "It all fits".
  Choosing C4 would give nothing away. Of 305 suggestions, 7 were like this, and in 41 some other
  square would have left fewer on the real film.
- **A save that can't be read is passed over without a word.** With the saved text cut short by hand,
  the page opened as a new game, and showed no notice. The next move set the old text aside under
  another key, which the page never offers. I found no way for play to damage a save.
- **A check that can't start never says so.** With the worker's script unreachable, the page stays at
  "Checking for other answers", as README.md says, and every wipe asks. It recovered once the script
  was back.
- **Two tabs can lose a move,** as README.md says and the owner has accepted. It happened in one of
  five tries at the same instant, and in none at 20 or 100 milliseconds apart.

### Tried, and found right

- A solver written apart from this code, over every set of three, four and five points. It agreed on
  all hundred lengths, that no plate is nearly tied, on the answers in 575 positions with peepholes
  spent at random, and on 305 suggestions by the worst case.
- In the browser, the pins fit on all hundred plates, and the slowest check took 1.5 seconds. Quick
  runs of scratches or of plates didn't make checks pile up.
- 54 games by mouse and by touch that took a suggestion, and then about 1,300 random presses, drags
  and keys, before and after the wipe. Asking never changed the save, each suggestion ruled an answer
  out, "It all fits" was said only of the pins, and nothing panicked.
- Double clicks and held keys on the wipe, also where "Wipe it" comes up under the finger. Two tabs,
  one of them frozen. A browser killed after a move, and after a repaint. Odd plate numbers in the
  address, and the site served from a folder.

Not tried: any other browser, a real phone or a real screen reader.
