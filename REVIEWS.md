# Reviews

Both bugs below have since been fixed, and so have the second tap on "Send back", the missing opposite walk and the unmarked rough ratings. A damaged save and a killed browser still lose work without a word.

## 2027-01-08, of 52bede1

One bug was found. Everything was tried on the built page, in Chromium.

### Bug: an idle second tab silently undoes moves made during a parade

- **Input.** Open the page in two windows, and leave the second untouched. In the first, begin First practical no. 314, cross Basil × Clement, tick "shuffles" and "bows", and open a pen. While the parade runs by itself, press "Keep one" about twice a second. Then reload and count the paddock. It depends on timing, so repeat it for a few parades.
- **Right answer.** There's one kept creature for each press. README.md says that the study is saved, and that no move loses a creature. The student did nothing in the other window.
- **What it did.** Some creatures vanish, with no warning. The page says "Mabel has joined the paddock.", but she isn't in the save. In one run, 5 of 214 presses were lost, as in 8 presses that left 7 creatures.
- **How often.** Another run lost 5 of 200 keeps with a second window, 1 of 220 with a hidden background tab, and 0 of 104 with one tab. Other moves go the same way, with a second window. One of 159 changes to a gap's slider was undone. So was one of 146 new studies: after "Begin" with no. 42, the page was back in no. 314's parade.

### For the owner to decide

1. **On a phone, a second tap on "Send back" can do something else.** These are at 390 × 800 in First practical no. 314, with creatures kept from Basil × Clement.
   - Keep three, pick Gladys and Agatha, and scroll "Send Ida back" to the middle of the screen. Tap it, and tap the same spot 0.6 seconds later. "Cross Gladys × Agatha" has moved under the finger, so a brood is spent for good. Taps 0.3 seconds apart didn't do that.
   - Keep four, and double-tap "Send Horace back". Ida goes too, though "Keep one" brings her out again.
2. **The adviser can be too sure of a wrong order when the parents' genomes are uncertain.** README.md calls these figures estimates, but the page doesn't. In First practical no. 4704, make the crosses below, and sort each fully. The adviser gives hop–bow–swivel–shuffle 90%, and the true hop–bow–shuffle–swivel 10%. An exact calculation over the whole family, from the same offspring and the same grid of gaps, gives 44% and 56%. This is rare: of 133 such studies whose favorite was over 75%, four were overrated by more than 20 points, and this was the worst.
   - Dotty × Clement. Keep Gladys and Horace.
   - Horace × Gladys. Keep Ida (hops, shuffles, faces front, bows) and Jasper (never hops, strides, faces front, stands tall).
   - Jasper × Gladys. Keep Kitty (hops, shuffles, swivels, bows) and Lionel (hops, strides, faces front, bows).
   - Lionel × Dotty. Keep Mabel and Norris (both hop, shuffle, face front and bow).
   - Norris × Kitty.
3. **A damaged save is replaced without a word.** With the save cut short, a reload shows a fresh study with another number. README.md says that it gives way, but the student isn't told that their work has gone.

### Tried, and found right

- 162 random studies at all three levels, with keeping, sending back, reloads, reversed maps and handing in. The paddock, its labels, the pens, the tallies, the worksheets, the arcs, the ranges, the rosettes and the results' reasons all matched a separate model, and each offspring's genes came from its parents.
- The ratings in 600 studies that bred from hybrids' young. On the whole, the favorite was right at least as often as the adviser said.
- The largest paddock, of 356, has no name twice. With 306, each move that was timed took under a second.
- A save from the build before "Send back", a reload in a parade, and full storage, which the page reports.
- Odd study numbers, a double click on "Cross" and on "Hand it in", sending back by keyboard, and dragging a gene and a slider during a parade.
- No arc runs through another's label, for three extreme maps at seven widths from 320 to 1280 pixels.

## 2027-01-08, a second review, of 4c42453

One more bug was found, a smaller one. The code hasn't changed since the review above, so its findings stand, and weren't tried again. Everything was tried on the built page, in Chromium.

### Bug: repeating one test cross makes the adviser too sure of where an untested gene lies

- **Input.** In Doctoral thesis no. 52, cross Agatha × Enid, keep Gladys, and cross Gladys × Agatha six times, though the adviser suggests Clement. Sort each brood fully. Every parent's genome is certain, and all 300 of those offspring hop, so hop is never tested. Rate swivel–hop–shuffle–bow and the true hop–swivel–shuffle–bow, and hand in the first.
- **Right answer.** The counts can hardly tell these two apart. With every gap from 5 to 40 equally likely, they get 24% and 30%, and with gaps from 6 to 32, they get 27% and 28%. So the results should say "It would have taken more test crosses to tell." README.md says that ratings are right about as often as they say, and warns only of uncertain genomes.
- **What it did.** It gave the wrong order 63%, and the true one 15%. The wrong one rose from 35% as the broods went by, while swivel and shuffle went on parting 26% to 28% of the time. The results said "You read the evidence well, and chance misled us both." But chance didn't: the arcs of 26% and 21% are for true gaps of 27 and 19.
- **How often.** Theses 1 to 300 were played that way, with a four-gene hybrid and one mate. In 81, the favorite was rated from 50% to 75%, and 59% on average. It was right in 27 of them, or 33%. The three favorites over 75% were right. Studies that followed the adviser's plan didn't show this.

### For the owner to decide

1. **A browser that's killed loses the latest broods, with no message.** In First practical no. 314, breed three broods, kill Chromium 2 or 20 seconds later, and open the page again. It's back at 5 broods left. Nothing was lost after 70 seconds, or when the browser was closed properly. README.md says only that the study is saved.
2. **The adviser says to look for a walk that isn't there.** In Doctoral thesis no. 52, cross Agatha × Enid, and keep Gladys. It says to find "the mate with the most recessive forms", and to "look for the very opposite walk". That would be fully recessive, and the level has no such founder. When its plan was followed, the opposite was missing in all 73 theses, and for 46 of the 183 such hints in field trips. One of the most recessive mates always made a test cross.

### Tried, and found right

- The adviser's plan, followed by its words in 218 studies, and mixed with random moves in 211, at all three levels. Each step could be taken, and the test crosses and hybrids that it forecast agreed with the hidden genomes. Of 352 favorites rated over 90%, 351 were right.
- In 987 studies, each copy was passed on half the time, and crossovers came as often as the true maps say.
- All 16 walks have the right animations, and the right poses under "Hold still". Reduced motion stops them, and the page can be read in dark mode and in high contrast.
- A study played by keyboard from the first cross to the results, a canceled move of a gene, and dragging a gene by touch.
- Blocked storage, which the page reports and plays on without. A tab that comes back by Back, or from being frozen, catches up with another tab's moves.
- Six generations of uncertain genomes, with 308 in the paddock and the ratings showing. The slowest move that was timed took 0.6 seconds, and a reload took 1.8.
- What's under the pointer after "Keep one", "Cross" and the end of a parade, at 11 window sizes. The page shifts, so a second press can miss, pick a creature or reach "Sort the rest for me", but it never reached "Cross".
