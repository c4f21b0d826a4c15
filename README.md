# Genes for a Silly Walk

This web page is a genetics puzzle for biology students. Long-legged creatures hop, shuffle, swivel and bow according to four hidden genes on one chromosome. You breed them and count their young, to find out how each move is inherited and where its gene lies.

## The words that it uses

- A creature has two copies of each gene, and each is in a silly form or a plain one. If they differ, it's a **hybrid** for that gene. Its walk then shows the **dominant** form, and hides the **recessive** one. If all its copies match, it's **purebred**. All of its copies together are its **genome**.
- A **study** is one puzzle. It starts with six **founders** in the **paddock**, where you pick parents. A **cross** of two parents gives a **brood** of 50, which parades through a gate and is sorted into **pens** by walk. The **tally** counts them.
- A **crossover** swaps the ends of a parent's two chromosomes, and so parts the genes on either side of it.
- A **test cross** mates a hybrid with a creature that's recessive in two or more of the same genes. Each offspring then shows just what the hybrid passed on, so crossovers can be counted.
- A **map** gives the genes' order and the **gaps** between them. Each **unit** of a gap is a 1% chance of a crossover. An **arc** on the map says how often your test crosses parted two genes.
- The **adviser** gives hints, says what a cross would show before you make it, and **rates** how likely each order is.

## Starting it

The page is written in Stet, whose pages are experimental, and has been tried only in Chromium.

    stet run --watch    # serves it at http://127.0.0.1:8080, with Node 22.15 or later
    stet prove          # proves the claims
    stet test           # runs the tests, some of which need Chromium

After `stet build`, `slow/two_windows.py site/tmp/site` plays 20 parades in two real windows, which takes two minutes.

## Playing one study

There are three levels, with five, six and seven broods, and their founders call for different plans. **Hold still** stops the creatures moving, until you press it again. A test plays the example below.

1. Press **New study**, choose First practical, enter 314, and press **Begin**.
2. Pick Basil and Clement, who differ in all four moves, and press **Cross Basil × Clement**.
3. The parade stops at each new walk. Tick "shuffles" and "bows", and press **Open a pen**. (The keys 1 to 4 and Enter also work there.) Lookalikes follow by themselves, and **Hurry** speeds them up. All 50 walk alike, which shows the dominant forms: "never hops", "shuffles", "faces front" and "bows".
4. Press **Keep one**, and Gladys joins the paddock, already picked. Pick Agatha, who walks the opposite way, cross them, and press **Sort the rest for me**. Pick Gladys and Agatha for your other three broods too.
5. In the tally, untick bow, and the adviser puts hop between shuffle and swivel. Tick bow again and untick swivel, and it puts shuffle between hop and bow.
6. Under "Your answer", choose the four dominant forms, and drag Swivel to the left end. The neighbors' arcs say 9%, 31% and 13%, so set the gaps to 9, 31 and 13. **Rate this order** gives 95%.
7. Press **Hand in**, and then **Hand it in**. The true gaps are 9, 27 and 15, so you win all three rosettes: for dominance, for order, and for having every gap within 7 units.

## The rules, proved and tested

A proved rule is written in the code as a claim, which holds for every input unless the code stops with an error. Working out the possible genomes is proved never to stop that way, and the rest of the adviser is only tested for it. **The adviser's wording, what the page draws, and what a click passes to the rules are only tested.**

### Breeding and sorting

These are proved:
- Every offspring gets exactly one copy of each gene from each chosen parent. It shows the dominant form where those differ, and never a form that neither parent carries.
- Founders are purebred, and nobody is their own ancestor.
- Two creatures can be crossed just when both are in the paddock, the level has a brood left, the last brood is sorted, and no answer is in.
- No move changes the hidden answer, or changes or loses a creature or an offspring. A cross only adds one unsorted brood, and sorting only moves the line on.
- The pens and those still waiting always add up to the brood. No walk has two pens, and each count is right.
- Each pair of parents has one tally, with all their sorted offspring and no others. Whichever genes you tick, each offspring is counted once, in its walk's row.

These are only tested:
- Each copy is passed on half the time. Crossovers happen in both parents, as often as the map says, and don't interfere with each other.
- A level and a number always give the same puzzle, in every version, so a class can share one.

### Keeping and sending back

These are proved:
- You can keep a sorted offspring just when it isn't in the paddock and no answer is in. It comes from the brood and pen that you chose, with its own genome.
- You can send back any kept creature, even one that has bred, just while no answer is in. A founder can't be sent back.
- Either move affects only that creature, and changes no brood.
- Those sent back to a pen come out before any new one, in their old order.
- Each creature has one name, which no other ever has. The paddock lists all but those sent back, once each, in the order that they first joined.

These are only tested:
- Sending back takes no confirmation. The creature stops being picked in every tab, and any other pick stays. The focus goes to the creature that takes its place, or else to the last one. Its broods still count, under its name.
- A creature that comes out again has its old coat, and is picked like any that's newly kept.
- "Send back" is easy to tap on a screen 390 pixels wide. For one second afterward, another tap within 44 pixels makes no cross and sends nobody back. A tap elsewhere, a mouse and the keyboard needn't wait. It's proved only that the page always checks for such a tap.

### Counting crossovers

The tally's **Worksheet** pairs each walk with its opposite, as a **class**, and compares its count with what your map expects. Each gap's slider shows the **range** of widths that could well have given its count.

These are proved:
- Of three genes, the adviser puts in the middle the one that was swapped alone least often, or none for a tie. It finds a close call just when that count is 1 to 3 below the next.
- Each arc adds up the test crosses that were found for its genes, to the nearest percent. The same ones are found whichever parent you pick first.
- Two, three or four genes make 2, 4 or 8 classes, and each offspring is counted in just the class for its walk. The observed numbers add up to the offspring, and so do the expected ones before rounding.
- An expected number is exactly what independent crossovers in your gaps would give, so two across an unticked gene cancel. It's rounded to a tenth, with a half going up.
- A gap has its arc's count, and its range includes the arc's percentage. It "fits" just when it's in that range, ends included. Otherwise it's too narrow or too wide, or "not measured" if nothing was counted.

These are only tested:
- The adviser counts the swaps rightly, and cautions you of a close call with both counts.
- The arcs agree with the hidden genomes, and no test cross among the founders and their young is overlooked. Two hybrids that are each recessive in the other's genes make a test cross for both.
- The worksheet needs two to four ticked genes that the cross tests, and follows the parent that's tested for them. It uses the map that you drew or handed in. Classes run from the fewest crossovers to the most, and then from left to right, and are totaled before rounding.
- The choice of Walks or Worksheet lasts until a new study or a reload.
- A range is the 95% Wilson score interval, with each end rounded to the nearest percent. The words give all of it, and the drawing ends in an arrow where it passes the slider's end.
- Whatever gaps you draw, the arcs' labels are whole, and clear of each other and of other arcs. The arcs are evenly spread, and only their feet bend to the genes.

### The adviser

These are proved:
- It goes only by the offspring that you've sorted. Given the same moves, walks and broods left, two studies get the same hints, readings, arcs, ratings and cautions, whatever their secrets. With the same drawn map, their classes, ranges and verdicts match too.
- A label such as "2-gene hybrid" is true of every genome that the adviser thinks the creature could have. "2+" means at least two, since a walk may hide more.
- Its plan never says to cross a creature that's been sent back, or asks for a hybrid that no brood would be left to test.
- The walk that it chooses for a hint about a mate belongs to somebody in the paddock.
- Every order has exactly one rating, which it shares with its reverse, and the results always find it.
- It calls the ratings rough just when a creature that has bred could, by its working, have more than one genome.

These are only tested:
- Two studies that have looked alike show the same text everywhere but at the gate.
- A creature's true genome is among those that the adviser allows.
- Its plan can be followed, and says to keep a creature again if one that was sent back is needed. It learns something from the last brood, and finds the true order in at least 47 of each level's first 50 studies.
- The first time that a hybrid is to be tested, it describes the mate without naming it. Somebody fits its words, and each that fits makes a test cross. It says "the very opposite walk" just when such a mate is in the paddock, and otherwise lists the moves. It says "the most recessive forms" only of a walk that's known to be recessive in all four genes.
- It rates orders, and not your gaps, starting with all twelve orders and every whole gap from 5 to 40 equally likely. The ratings add up to 100%, come likeliest first, and over many studies are right about as often as they say, rough ones included.
- Unless they're rough, the ratings are within 3 points of the exact ones, and the tests find them within half a point. If they are rough, the ratings and the results say so and name those parents, and a wrong order isn't blamed on chance.

### Handing in

These are proved:
- Only handing in sets the answer. None is taken during a parade, and a second can't replace the first.
- An order is right just when it's the true one or its reverse, and the true answer reversed wins all three rosettes. Reversing a map changes no mark, class number, range, verdict or reason.
- The results list the gaps and their true widths just when the order is right. They mark each that's out by more than 7, so one is marked just when the rosette for spacing is missed.
- A marked gap was "not measured" if nothing was counted. "Chance misled you" if it fitted its range and the arc is itself out by more than 7. Otherwise it "strayed from your counts", which is never said of one that copied its arc.

It's only tested that nothing is handed in if another tab changes the puzzle, the broods or the answer while you're confirming.

### Saving, and two tabs

It's proved that catching up with a parade's saved steps only moves the line on to that point. The rest is only tested:
- Your study is saved in the browser, and older saves still open. Every tab shows it as it goes on, and a parade carries on after a reload or in any tab that's left open.
- A tab that nobody is touching never undoes a move.

### Other checks

The compiler checks who can reach a secret. Only the gate's two views can read the unsorted line (app.stet). Only the game module can read the save or call a study's functions, and only the paddock and the top view can read the truth (package.stet). They could still pass on what they see, and only secrets.tests looks for that. The compiler also keeps a parade's own steps from calling either function that saves a move.

Whenever a save is read, it's checked against the claims on Study and Brood, such as that its family history could have happened.

## Known limits

- **Rough ratings can be out by 40 points or more.** The adviser weighs the six likeliest couples for each cross, and not the whole family together. It's sure of a genome only if the creature's walk and ancestry allow just one, whatever its own young show.
- **A damaged save is replaced** by a fresh study, with no message.
- **A browser that's killed can lose its latest moves,** up to about a minute's worth, with no message.
- **A parade runs faster with two tabs open,** since each moves it on. A tab that lags can set it back a few steps, but never to before your last move.
- **It's no good as an exam.** The answer is in the browser's storage, and a consistent forgery of a save is accepted.
- **The animations' movement was checked only by eye,** in still pictures.

## The code

Everything is in site/src.
- rules/ has the genetics and its claims, with no page state.
- game.stet and its parts in game/ have the page's state. game/saving.stet says what's saved, and why under two keys.
- advice/ has the adviser's words, and secrets.stet proves that they keep the secrets until the results.
- views/ draws the page.
- Tests sit beside what they test. They share the steps in player.tests, and the studies in puzzles/ and rules/studies.tests.

The page uses Stet's look, icons, data_table, sortable, dialog, tabs, toasts, tooltips and shortcuts. The rival maps aren't a data_table, since their ranking is the point and the last row has to stay last. Walks and Worksheet are segmented buttons, since they're already inside a tab's panel. A gap's range isn't a range_slider, which is for a range that people set.
