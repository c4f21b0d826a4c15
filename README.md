# Genes for a Silly Walk

A genetics puzzle in a web page. Long-legged creatures hop, shuffle, swivel and bow according to four hidden genes on one chromosome. You have a few broods in which to find out which form of each gene is dominant, and to draw the chromosome's map.

It's written in Stet, whose pages are experimental. This one has been tried only in Chromium.

    stet run --watch    # serves it at http://127.0.0.1:8080, with Node 22.15 or later
    stet prove          # proves the claims
    stet test           # runs the tests, some of which need Chromium

## How to play

1. **Pick two parents** on the lawn. Your adviser says what the cross would show before you spend a brood on it.
2. **Sort the parade** of 50 offspring. It stops at each new walk until you tick its moves (or press 1 to 4, and Enter), and lookalikes then find their own pen. You can hurry it, or have the rest sorted for you.
3. **Keep** any offspring that you want to breed from.
4. **Count** by three genes to find the middle one, or by two to measure their distance.
5. **Draw your map,** have the adviser rate it against its rivals, and hand it in. There's a rosette for dominance, one for order, and one for getting every gap within 7 map units.

There are three levels, whose founders call for different plans. A level and a number always give the same puzzle, so a class can share one. Your study is saved in the browser.

## The rules that it keeps

| Rule | Proved | Only tested |
|-|-|-|
| Every offspring gets exactly one copy of each gene from each parent. | Each offspring has a chromosome from each of the two chosen parents, and each gene on it is one of that parent's two copies. Its walk shows the dominant form wherever its copies differ, and never a form that neither parent carries. | Each copy is passed on half the time, and crossovers come as often as the map says. |
| The tallies always add up to the brood. | At any point in a parade, the pens and those still waiting add up to the brood. No walk has two pens, and each pen's count is right. Pooling broods, or counting by fewer genes, keeps the total. | The crossover counts, the percentages, and the clue to the middle gene. |
| A reversed map counts as correct. | An order is marked right just when it's the true one or its reverse. Reversing an answer never changes a mark, and the true answer reversed wins all three. | The adviser treats an order and its reverse as one rival. |
| The adviser uses only the offspring that you've seen. | Two studies with the same family ties, and the same walks in the paddock and the pens, have the same notebook, whatever their maps, genomes and unsorted offspring are. | The page gives the adviser that notebook, which is all that the rating function takes. The ratings match a plain model for test crosses, and in simulated studies are right about as often as they say. |
| The broods are limited, and you get one answer. | A study never has more broods than its level allows. A second answer can't replace the first. | Nothing is bred after you hand in. Following the adviser's plan finds the true order in at least 47 of each level's first 50 studies. |

Nothing that the page draws is proved. Page tests read back the pens, the tally, the map, the ratings and the results. The animations were checked only by eye, in still pictures.

## The genetics

- Founders are purebred, any two creatures can breed, and crossovers happen in both parents.
- A map unit is a 1% chance of a crossover between two neighbors. One crossover doesn't interfere with another.
- The adviser rates gene orders, and not your gaps. It starts with all twelve equally likely, and averages each one's likelihood over a grid of gaps. Where a parent's genome isn't certain, it weighs the six likeliest couples for each cross, so its figures are estimates.
- "Seen" means sorted. Those still in line at the gate don't count.
- The answer is in the browser's storage, so this is no good as an exam.

## The code

In site/src, rules/ has the genetics and every claim, with no vars or views. game.stet has the page's state, hints.stet and readings.stet have the adviser's words, and views/ draws it all.

The page uses Stet's look, icons, data_table, sortable, dialog, tabs, toasts, tooltips and shortcuts. The rival maps are a list and not a data_table, since their ranking is the point, and the last row has to stay last.
