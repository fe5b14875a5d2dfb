import ../rules/patterns { Pattern }
import ../state/bench
import ./cells { Thumbnail }

pub view PatternsBar() {
  <div class="patterns" role="group" aria-label="Start from a pattern">
    for pattern in Pattern.all { <PatternButton pattern={pattern}/> }
  </div>
}

view PatternButton(pattern: Pattern) {
  live mask = pattern.mask()

  <button
    class="ghost"
    aria-label={pattern.label}
    data-tip={pattern.hint}
    aria-pressed={bench.mask == @mask}
    on.click={bench.set_mask(@mask)}
  >
    <Thumbnail mask={@mask}/>
    <span>
      {pattern.label}
      if pattern is :four_struts | :three_struts { <small>"on the card"</small> }
    </span>
  </button>
}
