// Masks side by side, each at its own best rotation and all on one brightness scale.
import icons { Icon }
import ../rules/darkroom { Study }
import ../rules/mask { Mask }
import ../rules/setup { Setup }
import ../state/bench
import ../state/shelf
import ./cells { SecondaryAndStruts, Thumbnail }
import ./eyepiece { CompanionRing }
import ./legend { Legend }
import ./photo { Photo }
import ./words { percent, scientific, times, tone }

pub view Comparison() {
  <section id="comparison" class="panel">
    <header>
      <hgroup>
        <h2>"Compare masks"</h2>
        <p>"Each is turned to its best for this companion, and all share one brightness scale."</p>
      </hgroup>
      if shelf.latest is some(latest) { <Legend depth={latest.order.setup.depth}/> }
    </header>
    <ul tabindex="-1">
      <Entry digits={shelf.bare_digits}><h3>"No mask"</h3></Entry>
      for entry in shelf.kept {
        <Entry digits={entry.digits}><KeptTitle entry={entry}/></Entry>
      }
      if not shelf.holds_bench {
        <Entry digits={shelf.bench_digits}>
          <h3>"Your mask"</h3>
          <button class="small" on.click={shelf.keep_bench()}>
            <Icon name={icons.pin}/>"Keep"
          </button>
        </Entry>
      }
      if shelf.kept.is_empty() {
        <li class="vacancy">"Keep a mask, and it stays here while you paint the next."</li>
      }
    </ul>
  </section>
}

view KeptTitle(entry: shelf.Kept) {
  <input
    aria-label="Name of {entry.name}"
    maxlength="30"
    value={entry.name}
    on.change={shelf.rename(entry.digits, value)}
  />
  <button
    class="ghost icon small"
    aria-label="Edit {entry.name}"
    data-tip="Edit a copy"
    on.click={edit_copy(entry.digits)}
  >
    <Icon name={icons.pencil}/>
  </button>
  <button
    class="ghost icon small"
    aria-label="Remove {entry.name}"
    data-tip="Remove"
    on.click={shelf.remove(entry)}
  >
    <Icon name={icons.x}/>
  </button>
}

fn edit_copy(digits: Str) {
  bench.set_mask(Mask.from_digits(digits) else return)
  Window.focus("opening")
}

// Every entry is drawn from the same order, so none can be left on an older scale.
view Entry(digits: Str, children: view()) {
  <li class="entry" class.current={digits == shelf.bench_digits}>
    <header>children()</header>
    if shelf.latest is some(latest) and latest.order.masks.find(digits) is some(at) {
      <Portrait
        digits={digits}
        study={latest.studies[at]}
        setup={latest.order.setup}
        width={latest.order.width}
      />
      <Figures study={latest.studies[at]}/>
    } else {
      <div class="portrait"></div>
    }
  </li>
}

view Portrait(digits: Str, study: Study, setup: Setup, width: Int) {
  live mask = Mask.from_digits(digits)

  <div class="portrait">
    <Photo pixels={study.pixels} width={width} label="The star image through this mask"/>
    <svg class="marks" viewBox="-100 -100 200 200" aria-hidden="true">
      <CompanionRing setup={setup}/>
    </svg>
    if @mask is some(mask) { <Thumbnail mask={mask} rotation={study.rotation}/> }
    if setup.telescope() is some(telescope) {
      <svg class="unturned" viewBox="-68 -68 136 136" aria-hidden="true">
        <SecondaryAndStruts telescope={telescope}/>
      </svg>
    }
  </div>
}

view Figures(study: Study) {
  live reading = study.advice.map(advice => advice.reading(study.rotation))

  if @reading is some(reading) {
    <strong class={tone(reading.verdict)}>{reading.verdict.label}</strong>
  } else {
    <strong class="muted">"The companion is too far out"</strong>
  }
  <dl>
    if study.recommended() is some(best) {
      <dt>"Best rotation"</dt>
      <dd>"{best}°"</dd>
    }
    if @reading is some(reading) and reading.verdict != :no_light {
      <dt>"Glare"</dt>
      <dd>{scientific(reading.glare)}</dd>
      <dt>"Companion ÷ glare"</dt>
      <dd>{times(reading.margin)}</dd>
    }
    <dt>"Light sacrificed"</dt>
    <dd>{percent(1.0 - study.light)}</dd>
  </dl>
}
