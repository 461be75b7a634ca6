// The small pieces that show what a variety is like.
import ./rules/nature { Nature, top_sweetness }
import ./words

// A date in the variety's color, as plump as it's sweet, or a male's plume of flowers.
pub view Emblem(nature: Nature?) {
  <svg class="emblem" viewBox="-20 -20 40 40" aria-hidden="true">
    match nature {
      none => {
        <ellipse class="stone" rx="6" ry="14" transform="rotate(24)"/>
        <path class="groove" d="M0 -10v20" transform="rotate(24)"/>
      }
      some(male) if male.sex == :male => {
        <path class="stem" d="M-7 17Q-3 10 0 4"/>
        <path
          class="plume"
          d="M0 4L7 -16M0 4Q-2 -6 -2 -16M0 4Q7 -3 14 -9M0 4Q-7 -2 -10 -10M0 4Q8 3 15 1"
        />
      }
      some(female) => {
        <g class="hue-{female.hue.name}" transform="rotate(24)">
          <ellipse class="fruit" cy="1" rx={6.5 + F64(female.sweetness) * 0.7} ry="15"/>
          <path class="gleam" d="M-3 -7q-2 6 0 13"/>
          <path class="cap" d="M-4 -13q4 -5 8 0q-4 2 -8 0M0 -15v-3"/>
        </g>
      }
    }
  </svg>
}

pub view Sweetness(level: Int) {
  <span class="pips" role="img" aria-label="{level} of {top_sweetness}">
    for pip in 1..=top_sweetness { <i class.full={pip <= level}></i> }
  </span>
}

// These are rows for a <dl class="facts">.
pub view Traits(nature: Nature) {
  live is_female = nature.sex == :female

  <div>
    <dt>
      if @is_female { "Sweetness" } else { "His sweetness" }
    </dt>
    <dd><Sweetness level={nature.sweetness}/>" {nature.sweetness}"</dd>
  </div>
  <div>
    <dt>
      if @is_female { "Full crop" } else { "Pollen" }
    </dt>
    <dd>{words.bounty_words(nature)}</dd>
  </div>
  <div>
    <dt>"Blooms"</dt>
    <dd>
      "{words.timing_word(nature.timing)}, weeks {nature.timing.opens}–{nature.timing.closes}"
    </dd>
  </div>
  if nature.is_hardy {
    <div>
      <dt>"Hardy"</dt>
      <dd>
        if @is_female { "Fruits on one share of water" } else { "His daughters may be too" }
      </dd>
    </div>
  }
}
