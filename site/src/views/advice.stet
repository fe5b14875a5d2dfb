// Whether the companion could be seen, and how to turn the mask to see it best.
import icons { Icon }
import ../rules/darkroom { Advice, Study }
import ../rules/setup { Setup }
import ../rules/sky { Rotation }
import ../state/bench
import ../state/results
import ../state/turning
import ./glare_chart { GlareChart }
import ./words { arcsecond_mark, percent, scientific, times, tone }

pub view Findings() {
  if results.latest is some(latest) {
    study = latest.studies[0]
    if study.light == 0.0 and study.recommended() is none {
      <NoLight setup={latest.order.setup}/>
    } else if study.advice is some(advice) {
      <Outlook study={study} advice={advice}/>
    } else {
      <OutOfReach setup={latest.order.setup}/>
    }
    <LightBudget study={study}/>
  } else if results.has_failed {
    <Notice title="The star image couldn't be worked out">"Reload the page to try again."</Notice>
  } else {
    <Notice title="Gathering light…">"The star image is being worked out."</Notice>
  }
}

view Notice(title: Str, children: view()) {
  <div class="verdict" role="status"><strong>{title}</strong><p>children()</p></div>
  <RotationSlider/>
}

view NoLight(setup: Setup) {
  <Notice title="No light gets through">
    if setup.obstruction.is_absent() {
      "Choose Clear, and paint a hole in the card."
    } else {
      "Choose Clear, and paint a hole in the card that the telescope doesn't cover."
    }
  </Notice>
}

view OutOfReach(setup: Setup) {
  <Notice title="The companion is too far out">
    "With a {setup.diameter} mm telescope, glare can be worked out as far as {setup.reach()}{arcsecond_mark}. Move the companion closer."
  </Notice>
}

view Outlook(study: Study, advice: Advice) {
  live now = advice.reading(study.rotation)
  live when = if study.is_all_clear { "With no mask" } else { "At {study.rotation}°" }

  <div class="verdict" role="status">
    <strong class={tone(@now.verdict)}>{@now.verdict.label}</strong>
    <p>
      if @now.verdict == :no_light {
        "{@when}, the telescope covers every hole in the card."
      } else {
        "{@when}, the companion is {times(@now.margin)} as bright as the glare on it. That glare is {scientific(@now.glare)} of the unmasked star's peak."
      }
    </p>
  </div>
  <GlareChart advice={advice}/>
  <RotationSlider/>
  if advice.best is some(best) { <Recommendation advice={advice} rotation={best}/> }
  if study.is_all_clear {
    <p class="muted">"The mask is all clear, so there's nothing to turn."</p>
  }
}

view RotationSlider() {
  <label class="slider">
    <span>"Rotation"</span>
    <input
      type="range"
      aria-label="Rotation"
      min="0"
      max={bench.setup.obstruction.rotation_count() - 1}
      value={bench.setup.rotation}
      on.input={turning.turn_to(value)}
    />
    <output>"{bench.setup.rotation}°"</output>
  </label>
}

view Recommendation(advice: Advice, rotation: Rotation) {
  live best = advice.reading(rotation)
  live now = advice.reading(bench.setup.rotation)
  live is_there = @now.glare == @best.glare and @now.verdict != :no_light

  <div class="recommendation">
    <p>
      <b>"The least glare is at {rotation}°."</b>
      " The companion would be {times(@best.margin)} the glare."
      if advice.is_flat() { " Turning this mask makes little difference." }
    </p>
    <button class="primary" disabled={@is_there} on.click={turning.turn_to_best()}>
      if @is_there {
        <Icon name={icons.check}/>
        "At its best"
      } else {
        <Icon name={icons.rotate_ccw}/>
        "Turn to {rotation}°"
      }
    </button>
  </div>
}

view LightBudget(study: Study) {
  <div class="budget">
    <div class="meter" aria-hidden="true"><div style.width="{100.0 * study.light}%"></div></div>
    <dl>
      <div><dt>"Light let through"</dt><dd>{percent(study.light)}</dd></div>
      <div
        tabindex="0"
        data-tip="The sum of the whole transform, including what's outside this view"
      >
        <dt>"Light in the image"</dt>
        <dd>{percent(study.image_light)}</dd>
      </div>
      <div><dt>"Light sacrificed"</dt><dd class="sacrificed">{percent(1.0 - study.light)}</dd></div>
    </dl>
  </div>
}
