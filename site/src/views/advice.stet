// Whether the companion could be seen, and how to turn the mask to see it best.
import icons { Icon }
import ../rules/darkroom { Advice, Study }
import ../rules/setup { Setup }
import ../state/bench
import ../state/results
import ../state/turning
import ./glare_chart { GlareChart }
import ./words { arcsecond_mark, percent, scientific, times, tone }

pub view Findings() {
  if results.latest is some(latest) {
    study = latest.studies[0]
    if study.light == 0.0 {
      <Notice title="No light gets through">"Choose Clear, and paint a hole in the card."</Notice>
    } else if study.advice is some(advice) {
      <Outlook study={study} advice={advice}/>
    } else {
      <OutOfReach setup={latest.order.setup}/>
    }
    <LightBudget study={study}/>
  } else if results.has_failed {
    <Notice title="The star image couldn't be worked out">"Reload the page to try again."</Notice>
  } else {
    <Notice title="Gathering light…">"The star image is being worked out."</Notice>
  }
}

view Notice(title: Str, children: view()) {
  <div class="verdict" role="status"><strong>{title}</strong><p>children()</p></div>
  <RotationSlider/>
}

view OutOfReach(setup: Setup) {
  <Notice title="The companion is too far out">
    "With a {setup.diameter} mm telescope, glare can be worked out as far as {setup.reach()}{arcsecond_mark}. Move the companion closer."
  </Notice>
}

view Outlook(study: Study, advice: Advice) {
  live now = study.reading(advice, study.rotation)
  live when = if study.is_all_clear { "With no mask" } else { "At {study.rotation}°" }

  <div class="verdict" role="status">
    <strong class={tone(@now.verdict)}>{@now.verdict.label}</strong>
    <p>
      "{@when}, the companion is {times(@now.margin)} as bright as the glare on it. That glare is {scientific(@now.glare)} of the unmasked star's peak."
    </p>
  </div>
  <GlareChart advice={advice} best={study.recommended()} signal={study.signal}/>
  <RotationSlider/>
  if study.is_all_clear {
    <p class="muted">"The opening is all clear, so there's nothing to turn."</p>
  } else {
    <Recommendation study={study} advice={advice}/>
  }
}

view RotationSlider() {
  <label class="slider">
    <span>"Rotation"</span>
    <input
      type="range"
      aria-label="Rotation"
      min="0"
      max="179"
      value={bench.setup.rotation}
      on.input={turning.turn_to(value)}
    />
    <output>"{bench.setup.rotation}°"</output>
  </label>
}

view Recommendation(study: Study, advice: Advice) {
  live best = study.reading(advice, advice.best)
  live is_there = advice.glares[bench.setup.rotation] == @best.glare

  <div class="recommendation">
    <p>
      <b>"The least glare is at {advice.best}°."</b>
      " The companion would be {times(@best.margin)} the glare."
      if advice.is_flat() { " Turning this mask makes little difference." }
    </p>
    <button class="primary" disabled={@is_there} on.click={turning.turn_to_best()}>
      if @is_there {
        <Icon name={icons.check}/>
        "At its best"
      } else {
        <Icon name={icons.rotate_ccw}/>
        "Turn to {advice.best}°"
      }
    </button>
  </div>
}

view LightBudget(study: Study) {
  <div class="budget">
    <div class="meter" aria-hidden="true"><div style.width="{100.0 * study.light}%"></div></div>
    <dl>
      <div><dt>"Light let through"</dt><dd>{percent(study.light)}</dd></div>
      <div
        tabindex="0"
        data-tip="The sum of the whole transform, including what's outside this view"
      >
        <dt>"Light in the image"</dt>
        <dd>{percent(study.image_light)}</dd>
      </div>
      <div><dt>"Light sacrificed"</dt><dd class="sacrificed">{percent(1.0 - study.light)}</dd></div>
    </dl>
  </div>
}
