// A gap's slider, with the range that its count makes likely and the adviser's verdict.
import icons { Icon }
import ../game
import ../rules/gene_map { narrowest_gap, widest_gap }
import ../rules/spacing { Range, check_gap }

pub view GapSlider(index: Int) {
  live map = game.draft.map
  live check = check_gap(@map, index, game.notebook, game.known)

  <div class="gap-slider">
    <label>
      <span><strong>"{@map.gaps[index]}"</strong> " units"</span>
      <input
        type="range"
        aria-label="Gap from {@map.order[index].name} to {@map.order[index + 1].name}"
        aria-describedby="gap-check-{index}"
        min={narrowest_gap}
        max={widest_gap}
        value={@map.gaps[index]}
        on.input={game.set_gap(index, value)}
      />
    </label>
    if @check.range is some(range) { <Bracket range={range}/> }
    <p class="gap-check" id="gap-check-{index}">
      if @check.range is some(range) {
        <span>"{@check.linkage.parted} of {@check.linkage.counted}, "</span>
        <span>"likely {range.low} to {range.high} "</span>
      }
      <strong class="fit {@check.fit.name}">
        match @check.fit {
          :unmeasured => {}
          :too_narrow => <Icon name={icons.chevrons_left_right}/>
          :fits => <Icon name={icons.check}/>
          :too_wide => <Icon name={icons.chevrons_right_left}/>
        }
        {@check.fit.words}
      </strong>
    </p>
  </div>
}

// How far along the slider this many units lie, in percent. The drawing stops at its ends.
fn along(units: Int) -> F64 {
  100.0 * F64(units.clamp(narrowest_gap, widest_gap) - narrowest_gap)
    / F64(widest_gap - narrowest_gap)
}

// An arrow marks an end that lies beyond the slider.
view Bracket(range: Range) {
  <div class="track" aria-hidden="true">
    <span
      class="likely"
      class.runs-below={range.low < narrowest_gap}
      class.runs-above={range.high > widest_gap}
      class.off-scale={range.high < narrowest_gap or range.low > widest_gap}
      style.left="{along(range.low)}%"
      style.width="{along(range.high) - along(range.low)}%"
    ></span>
  </div>
}
