# Reviews

## 2027-01-08, of 52bede1

One bug was found. Everything was tried on the built page, in Chromium.

### Bug: an idle second tab silently undoes moves made during a parade

- **Input.** Open the page in two windows, and leave the second untouched. In the first, begin First practical no. 314, cross Basil × Clement, tick "shuffles" and "bows", and open a pen. While the parade runs by itself, press "Keep one" about twice a second. Then reload and count the paddock. It depends on timing, so repeat it for a few parades.
- **Right answer.** There's one kept creature for each press. README.md says that the study is saved, and that no move loses a creature. The student did nothing in the other window.
- **What it did.** Some creatures vanish, with no warning. The page says "Mabel has joined the paddock.", but she isn't in the save. In one run, 5 of 214 presses were lost, as in 8 presses that left 7 creatures.
- **How often.** Another run lost 5 of 200 keeps with a second window, 1 of 220 with a hidden background tab, and 0 of 104 with one tab. Other moves go the same way, with a second window. One of 159 changes to a gap's slider was undone. So was one of 146 new studies: after "Begin" with no. 42, the page was back in no. 314's parade.

### For the owner to decide

1. **On a phone, a second tap on "Send back" can do something else.** These are at 390 × 800 in First practical no. 314, with creatures kept from Basil × Clement.
   - Keep three, pick Gladys and Agatha, and scroll "Send Ida back" to the middle of the screen. Tap it, and tap the same spot 0.6 seconds later. "Cross Gladys × Agatha" has moved under the finger, so a brood is spent for good. Taps 0.3 seconds apart didn't do that.
   - Keep four, and double-tap "Send Horace back". Ida goes too, though "Keep one" brings her out again.
2. **The adviser can be too sure of a wrong order when the parents' genomes are uncertain.** README.md calls these figures estimates, but the page doesn't. In First practical no. 4704, make the crosses below, and sort each fully. The adviser gives hop–bow–swivel–shuffle 90%, and the true hop–bow–shuffle–swivel 10%. An exact calculation over the whole family, from the same offspring and the same grid of gaps, gives 44% and 56%. This is rare: of 133 such studies whose favorite was over 75%, four were overrated by more than 20 points, and this was the worst.
   - Dotty × Clement. Keep Gladys and Horace.
   - Horace × Gladys. Keep Ida (hops, shuffles, faces front, bows) and Jasper (never hops, strides, faces front, stands tall).
   - Jasper × Gladys. Keep Kitty (hops, shuffles, swivels, bows) and Lionel (hops, strides, faces front, bows).
   - Lionel × Dotty. Keep Mabel and Norris (both hop, shuffle, face front and bow).
   - Norris × Kitty.
3. **A damaged save is replaced without a word.** With the save cut short, a reload shows a fresh study with another number. README.md says that it gives way, but the student isn't told that their work has gone.

### Tried, and found right

- 162 random studies at all three levels, with keeping, sending back, reloads, reversed maps and handing in. The paddock, its labels, the pens, the tallies, the worksheets, the arcs, the ranges, the rosettes and the results' reasons all matched a separate model, and each offspring's genes came from its parents.
- The ratings in 600 studies that bred from hybrids' young. On the whole, the favorite was right at least as often as the adviser said.
- The largest paddock, of 356, has no name twice. With 306, each move that was timed took under a second.
- A save from the build before "Send back", a reload in a parade, and full storage, which the page reports.
- Odd study numbers, a double click on "Cross" and on "Hand it in", sending back by keyboard, and dragging a gene and a slider during a parade.
- No arc runs through another's label, for three extreme maps at seven widths from 320 to 1280 pixels.
