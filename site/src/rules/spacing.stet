// How far a count of crossovers can be trusted, and whether a drawn gap agrees with it.
import ./deduction { Deductions }
import ./gene_map { Gap, GeneMap, is_same_order }
import ./genes { Gene, no_genes }
import ./linkage { Linkage, linkage_of, linkages }
import ./notebook { Notebook }
import ./species { Species }
import ./verdict { gap_tolerance, mark, turned_like }

// In percent, with both ends included.
pub data Range { low: Int, high: Int }

// The 95% Wilson score interval, with each end rounded to the nearest percent.
pub fn likely_range(linkage: Linkage) -> Range? {
  claim (result is none) == (linkage.counted == 0)

  // A student who copies the arc is never told that they're wrong.
  claim if result is some(range) and linkage.percent() is some(percent) {
    range.low <= percent <= range.high
  }

  claim if result is some(range) and 0 <= linkage.parted <= linkage.counted {
    0 <= range.low and range.high <= 100
  }

  // An end rounds to the next percent out just when the interval reaches halfway there.
  percent = try linkage.percent()
  var low = percent, high = percent
  while low > 0 and is_likely(linkage, 2 * low - 1) { low -= 1 }
  while high < 100 and is_likely(linkage, 2 * high + 1) { high += 1 }
  Range { low, high }
}

// Whether the count is within 1.96 standard deviations of what a rate of this many half percents
// would give. Both sides are squared and scaled up, so that they're whole numbers.
fn is_likely(linkage: Linkage, halves: Int) -> Bool {
  miss = 200 * linkage.parted - halves * linkage.counted
  100 * 100 * miss * miss <= 196 * 196 * linkage.counted * halves * (200 - halves)
}

pub table Fit | words: Str {
  unmeasured  | "not measured"
  too_narrow  | "too narrow"
  fits        | "fits"
  too_wide    | "too wide"
}

pub data GapCheck { drawn: Gap, linkage: Linkage, range: Range?, fit: Fit }

// Compares the gap after the gene at this place with the count for its two genes.
pub fn check_gap(map: GeneMap, place: Int, notebook: Notebook, known: Deductions) -> GapCheck {
  require 0 <= place < 3
  claim result.drawn == map.gaps[place]
  claim every gene: Gene {
    result.linkage.pair.has(gene) == (gene == map.order[place] or gene == map.order[place + 1])
  }

  // The count is the same as the arc's.
  claim every arc in linkages(notebook, known) {
    if arc.pair == result.linkage.pair { arc == result.linkage }
  }

  claim result.range == likely_range(result.linkage)
  claim (result.fit == :unmeasured) == (result.linkage.counted == 0)
  claim if result.range is some(range) {
    (result.fit == :too_narrow) == (result.drawn < range.low)
      and (result.fit == :fits) == (range.low <= result.drawn <= range.high)
      and (result.fit == :too_wide) == (result.drawn > range.high)
  }

  pair = no_genes.toggled(map.order[place]).toggled(map.order[place + 1])
  linkage = linkage_of(pair, notebook, known)
  (drawn, range) = (map.gaps[place], likely_range(linkage))
  fit: Fit = match range {
    none => :unmeasured
    some(likely) if drawn < likely.low => :too_narrow
    some(likely) if drawn > likely.high => :too_wide
    else => :fits
  }

  GapCheck { drawn, linkage, range, fit }
}

pub proof fn reversal_changes_no_check(map: GeneMap, notebook: Notebook, known: Deductions) {
  claim every place in 0..3 {
    if check_gap(map, place, notebook, known) returns ours
        and check_gap(map.reversed(), 2 - place, notebook, known) returns theirs {
      ours == theirs
    }
  }
}

// Why a gap is too far from the truth.
pub table Reason | words: Str {
  unmeasured     | "not measured"
  misled         | "chance misled you"
  strayed        | "strayed from your counts"
}

// Gives none for a gap that's close enough.
fn GapCheck.reason(self, truth: Gap) -> Reason? {
  if (@drawn - truth).abs() <= gap_tolerance { return none }
  percent = @linkage.percent() else return :unmeasured
  if @fit == :fits and (percent - truth).abs() > gap_tolerance { :misled } else { :strayed }
}

pub data GapResult { check: GapCheck, truth: Gap, reason: Reason? }

// Gives the drawn map's gaps from left to right, or nothing if its order is wrong.
pub fn gap_results(
  drawn: GeneMap,
  truth: GeneMap,
  notebook: Notebook,
  known: Deductions,
) -> List<GapResult> {
  claim result.size == if is_same_order(drawn.order, truth.order) { 3 } else { 0 }
  claim every place, gap in result {
    gap.check == check_gap(drawn, place, notebook, known)
      and gap.truth == truth.gaps[if drawn.order == truth.order { place } else { 2 - place }]
  }

  claim every gap in result {
    is_out = not (-7 <= gap.check.drawn - gap.truth <= 7)
    is_arc_out = gap.check.linkage.percent() is some(arc) and not (-7 <= arc - gap.truth <= 7)
    (gap.reason is not none) == is_out
      and (gap.reason == :unmeasured) == (is_out and gap.check.linkage.counted == 0)
      and (gap.reason == :misled) == (is_out and gap.check.fit == :fits and is_arc_out)
  }

  // A student who copied the arc is never blamed for straying from it.
  claim every gap in result {
    if gap.check.linkage.percent() == gap.check.drawn { gap.reason != :strayed }
  }

  if not is_same_order(drawn.order, truth.order) { return [] }
  true_gaps = turned_like(truth, drawn).gaps
  [0, 1, 2].map(place => {
    check = check_gap(drawn, place, notebook, known)
    GapResult { check, truth: true_gaps[place], reason: check.reason(true_gaps[place]) }
  })
}

pub proof fn reversal_changes_no_reason(
  drawn: GeneMap,
  truth: GeneMap,
  notebook: Notebook,
  known: Deductions,
) {
  claim if gap_results(drawn, truth, notebook, known) returns ours
      and gap_results(drawn.reversed(), truth, notebook, known) returns theirs {
    ours.size == theirs.size and every place, gap in ours { gap == theirs[2 - place] }
  }

  reversal_changes_no_check(drawn, notebook, known)
}

// The list never contradicts the rosette for spacing.
pub proof fn marks_match_the_rosette(
  answer: Species,
  truth: Species,
  notebook: Notebook,
  known: Deductions,
) {
  claim if gap_results(answer.map, truth.map, notebook, known) returns gaps {
    mark(answer, truth).has_spacing == (gaps.size == 3 and every gap in gaps { gap.reason is none })
  }
}
