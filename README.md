# Genes for a Silly Walk

A genetics puzzle in a web page. Long-legged creatures hop, shuffle, swivel and bow according to four hidden genes on one chromosome. You have a few broods in which to find out which form of each gene is dominant, and to draw the chromosome's map.

It's written in Stet, whose pages are experimental. This one has been tried only in Chromium.

    stet run --watch    # serves it at http://127.0.0.1:8080, with Node 22.15 or later
    stet prove          # proves the claims
    stet test           # runs the tests, some of which need Chromium

After `stet build`, `slow/two_windows.py site/tmp/site` plays 20 parades in two real windows, which takes two minutes.

## How to play

1. **Pick two parents** on the lawn. Your adviser says what the cross would show before you spend a brood on it.
2. **Sort the parade** of 50 offspring. It stops at each new walk until you tick its moves (or, with the focus on those controls, press 1 to 4, and Enter), and lookalikes then find their own pen. You can hurry it, or have the rest sorted for you.
3. **Keep** any offspring that you want to breed from, and send back any that you no longer want.
4. **Count** by three genes to find the middle one, or by two to measure their distance. Switch from Walks to Worksheet to see each class of crossover beside the number that your map expects.
5. **Draw your map,** check each gap against the range under its slider, have the adviser rate the order against its rivals, and hand it in. There's a rosette for dominance, one for order, and one for getting every gap within 7 map units.

There are three levels, whose founders call for different plans. A level and a number always give the same puzzle, so a class can share one. Your study is saved in the browser.

## The rules that it keeps

| Rule | Proved | Only tested |
|-|-|-|
| Every offspring gets exactly one copy of each gene from each parent. | Each offspring has a chromosome from each of the two chosen parents, and each gene on it is one of that parent's two copies. Its walk shows the dominant form wherever its copies differ, and never a form that neither parent carries. | Each copy is passed on half the time, and crossovers come as often as the map says. |
| A creature that you keep is the offspring that it was. | It comes from the brood and the pen that were asked for, and has that offspring's own genome. Keeping succeeds just when no answer is in and the pen has one that isn't in the paddock. Founders are purebred, and nobody is their own ancestor. | The buttons ask for the right brood and pen. |
| Sending a creature back takes just that one out of the paddock. | It succeeds just for a kept creature that's in the paddock, before the answer is in. The others keep their names and their order, and no brood changes. One that's been sent back can't be crossed, and the adviser's plan never says to. Those sent back to a pen come out before any that's new, in their old paddock order and with their old names. | The button is on the right creatures, sends back its own, and is easy to tap at 390 pixels. A second tap on that spot spends no brood and sends nobody else back. The picks, the focus, the message and the coats. When the adviser says to keep one, the pen has one to keep. |
| Nobody is in the paddock twice, and no two creatures share a name. | Each founder and each kept offspring has one name, which no other creature in the study has or is later given. The paddock has all of them but those that were sent back, once each, in the order that they first joined it. | The page shows that paddock, with those names. |
| The puzzle doesn't change as you play. | No move changes the hidden species, or changes or loses a creature or an offspring. A cross only adds one unsorted brood, sorting only moves the line on, keeping and sending back only move one creature, and only handing in sets the answer. | A level and a number give the same puzzle from one version to the next. |
| The tallies always add up to the brood. | At any point in a parade, the pens and those still waiting add up to the brood. No walk has two pens, and each pen's count is right. Each pair that was crossed has one tally, with all of their sorted offspring and nobody else's. Whichever genes you count by, each offspring is counted once, in the row for its walk. | The page shows the tally for the pair and the genes that you chose, with each row's percentage. |
| The rarest combinations betray the middle gene. | Of three genes, the adviser picks the one that was swapped alone least often, or none for a tie. It finds a close call just when that count is 1 to 3 below the next. Each arc on the map adds up the test crosses that were found for its two genes, and is rounded to the nearest percent. The same test crosses are found whichever parent you pick first. A label such as "2-gene hybrid" is true of every genome that the adviser thinks the creature could have. | Counting the swaps, working out those genomes, finding the test crosses, and the adviser's wording. In random studies, the deductions and the arcs agree with the hidden genomes, and no test cross among the founders and their young is overlooked. |
| Every sorted offspring is in exactly one class. | On the worksheet, two, three or four genes make 2, 4 or 8 classes, and any walk is in exactly one. Each class counts just the offspring with its two walks. The observed numbers add up to the offspring, and so do the expected ones before they're rounded. Each expected number is what independent crossovers in the drawn gaps would give, and is rounded to the nearest tenth. | Each class's crossovers and the order of the classes, which match a plain model for every order and every choice of genes. The worksheet is given the right cross, hybrid and map, and shows its totals. |
| A gap is judged by its own count. | A gap's count is the same as its arc's. With nothing counted, the gap is "not measured". Otherwise it "fits" just when it's in its range, which always includes the arc's percentage. The results list the gaps just when the order is right, each with its true width and the reason that the rules below give. At least one of them is marked just when the rosette for spacing is missed, and nobody who copied an arc is told that they strayed. | How wide the range is. It matches the 95% Wilson interval for every count out of up to 350. |
| A reversed map counts as correct. | An order is marked right just when it's the true one or its reverse. Reversing an answer never changes a mark, and the true answer reversed wins all three. Nor does it change a class's observed or expected number, or a gap's range, verdict or reason. Every order has exactly one rating, which it shares with its reverse, and the results always find it. | The ratings add up to 100%, with the likeliest first. |
| The adviser uses only the offspring that you've seen. | If you've made the same moves and seen the same walks in two studies, with as many broods left, the adviser has the same hints, comments, arcs, ratings and cautions for both. That holds whatever their true maps, genomes and unsorted offspring are. With the same drawn map, the classes, ranges and verdicts are the same too. For what the page shows, see "Checked by the compiler" below. | Two such studies show the same text everywhere but at the gate, before, during and after a parade, even if they differ in a dominant form that no brood has shown. |
| Every rating is within 3 points of the exact one, or is called rough. | The adviser has a caution just when somebody who has bred could, by its working, have more than one genome. | The 3 points. With every parent certain, the ratings are within half a point of a sum over every map, for test crosses, mates that hide genes and pairs of hybrids. The ratings and the results show the caution. Over many simulated studies, ratings are right about as often as they say, rough ones included. |
| When the adviser says to look for a mate, there's one that fits. | The walk that's chosen for the hint belongs to a creature in the paddock. | The hint's words. In random studies somebody fits them, each that fits makes a test cross, and none is named. |
| The broods are limited, and you get one answer. | A study never has more broods than its level allows. Two creatures can be crossed just when a brood is left, the last one is sorted, and no answer is in. No answer is taken during a parade, a second can't replace the first, and nothing is bred, kept or sent back after it. The adviser never asks for a new hybrid when no brood would be left to test it. | Nothing is handed in if another tab changes the puzzle, the broods or the answer while you're confirming. The adviser's plan can be followed, learns something from the last brood, and finds the true order in at least 47 of each level's first 50 studies. |

**Where the proofs stop.** They're about the rules and the adviser's functions. Nothing that the page draws is proved, and nor is what a click passes to the rules. Page tests read back the paddock, the pens, the tally, the worksheet, the map, the ranges, the ratings and the results, and the animations were checked only by eye, in still pictures. The arcs' labels are measured in Chromium at 390 and 1280 pixels, for six extreme maps, and another test finds that no slider's setting moves them. A proof says nothing of code that stops with an error. Working out the creatures' possible genomes is proved never to, but the rest of the adviser is only tested for that.

**Saving isn't proved.** Reloads, older saves and two tabs are only tested, with an idle tab's saves arriving late after each kind of move. What's proved is that catching up with a parade's saved steps moves the line on to that point, and changes nothing else.

**Checked by the compiler.** Only the gate's two views, Parade and Sorter, can read the unsorted line, however indirectly (the claims in app.stet). Only game.stet can read the save or call a study's functions, and only the paddock and the page's top view, which hands it to the results, can read the truth (package.stet). That wouldn't stop those views from passing on what they see, or a new function of Study from giving out a secret through game.stet. Only the tests in secrets.tests look for that. The task that moves a parade on can't call either of the functions that save a move (game.stet). It's also proved that the page only makes a cross, or sends a creature back, after finding that the tap isn't a stray one (app.stet), though which taps are stray is only tested.

**Checked as the page runs.** A save is tested against Study's and Brood's claims whenever it's read. One that's damaged, or whose family history couldn't have happened, gives way to a fresh study with no message. It isn't compared with the puzzle that its number deals, so a consistent forgery is accepted.

## Two tabs

- **A tab that nobody is touching never undoes a move.** The steps that a parade takes by itself are saved apart from your moves, and they're all that such a tab saves. At worst, a tab that lags sets the parade back a few steps, and never to before your last move.
- Every tab shows the study as it goes on. A parade carries on after a reload, and in any tab that's left open.

## Sending a creature back

- **Any kept creature can be sent back** to its pen until the answer is in, even one that has bred. A founder can't. It takes no confirmation and no brood, and lasts through a reload.
- **Just that one leaves the paddock,** and the others keep their names and their order. It's no longer picked, in any tab, and any other pick stays. The focus goes to the creature that takes its place, or else to the last one.
- **For one second after a tap on "Send back",** another tap within 44 pixels of that spot neither makes a cross nor sends anyone back. A tap elsewhere, a mouse and the keyboard don't have to wait.
- **"Keep one"** brings out those that were sent back to that pen first, in their old paddock order. Each has its old name, coat and place, and is picked like any that's newly kept. One that's kept for the first time gets a new name, so nobody is in the paddock twice and no two creatures share a name.
- **Its broods still count,** under its name. The adviser never suggests crossing it, and says to keep one from its pen if it's needed.
- Once the answer is in, nobody is sent back or kept.

## Finding a mate

- **The first time that a hybrid is to be tested,** the adviser says what to look for, and doesn't name the mate. Somebody in the paddock fits its words, and each that fits makes a test cross with the hybrid.
- It speaks of "the very opposite walk" just when a creature in the paddock has that and would make a test cross. Otherwise it describes a walk, move by move. It says "the most recessive forms" only of a walk that's known to be recessive in all four genes.

## Testing a map against the counts

- **The worksheet** is for a cross and two to four ticked genes that it tests. Where both parents are tested, it follows the one that's tested for those genes. It uses the drawn map, or the one that was handed in. The choice of Walks or Worksheet lasts from brood to brood, until a new study or a reload.
- **A class** is a walk and its opposite. Classes run from the fewest crossovers to the most, and then from left to right. Each sorted offspring of the cross is in exactly one, and both the observed and the expected numbers add up to those offspring.
- **An expected number** takes the gaps to cross over independently, so two crossovers across an unticked gene cancel. It's worked out exactly, and shown to one decimal with a half rounded up. The total is added up before rounding.
- **The arcs' labels** are whole, and clear of each other and of the other arcs, whatever gaps are drawn. For that, the arcs are evenly spread, and only their feet bend to the genes.
- **A gap's range** is the 95% Wilson score interval of its arc's count, with each end rounded to the nearest percent. The gap fits (ends included), or is too narrow or too wide. With nothing counted, it's not measured. The words give the whole range, and the drawing ends in an arrow where the range runs past the slider.
- **The middle gene** comes with a caution, and both counts, just when its lone swaps are 1 to 3 fewer than the next rarest.
- **The results** list the gaps when the order is right, and mark each that's out by more than 7. It was "not measured" if nothing was counted. "Chance misled you" if it fitted its range and the arc is itself more than 7 from the truth. Otherwise it "strayed from your counts".
- Reversing the map changes no class's numbers, no range, no verdict and no reason. Until the answer is in, all of this goes only by what you've seen and drawn.

## The genetics

- Founders are purebred, any two creatures can breed, and crossovers happen in both parents.
- Two hybrids can each be recessive in the other's genes. Their brood then counts as a test cross for both.
- A "2+ gene hybrid" is sure to be a hybrid for two genes, and its walk may hide more.
- A map unit is a 1% chance of a crossover between two neighbors. One crossover doesn't interfere with another.
- The adviser rates gene orders, and not your gaps. It starts with all twelve orders, and every whole gap from 5 to 40, equally likely. Where every parent's genome is certain, each rating is within 3 points of the exact one.
- **Once any cross has a parent whose genome the adviser can't be sure of, the ratings are only rough,** and can be out by 40 points or more. It weighs the six likeliest couples for each cross, and not the whole family together. It says so beside the ratings and in the results, naming those parents, and then doesn't blame a wrong order on chance. It's sure of a genome when the creature's walk and ancestry allow just one, and doesn't go by the creature's own young.
- "Seen" means sorted. Those still in line at the gate don't count.
- The answer is in the browser's storage, so this is no good as an exam.

## The code

In site/src, rules/ has the genetics and its claims, with no vars or views, and rules/proofs/ has the longer proofs. game.stet has the page's state, hints.stet and readings.stet have the adviser's words, secrets.stet proves that those give nothing away, and views/ draws it all.

The page uses Stet's look, icons, data_table, sortable, dialog, tabs, toasts, tooltips and shortcuts. The rival maps are a list and not a data_table, since their ranking is the point, and the last row has to stay last. The switch between Walks and Worksheet is the look's segmented buttons and not tabs, since it's already inside a tab's panel. A gap's range is drawn under a plain slider, since range_slider is for a range that people set.
