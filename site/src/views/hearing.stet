// A look inside the bird's head: what it heard, what it expects, and how each part is keeping up.
import math { pi }
import ../perch { Beat }
import ../rules/body { Part }
import ../rules/style { has_found_wings }
import ../saved

// The timeline runs from this long ago to this far ahead.
const past_ms = 3500
const future_ms = 1500

pub view Hearing() {
  live has_wings = has_found_wings(saved.memory)

  <section class="hearing" aria-label="What the bird hears">
    <Timeline/>
    <ul class="paces">
      for part in [Part.head, Part.crest, Part.feet] { <Pendulum part={part}/> }
      if @has_wings { <Pendulum part={:wings}/> }
    </ul>
  </section>
}

view Timeline() {
  live present = place_of(perch.now)

  <svg role="img" aria-label="The sounds that it heard, against the beats that it predicts">
    <rect class="future" x={@present} width="100%" height="100%"/>
    for beat in perch.danced_beats { <Mark kind="danced" beat={beat}/> }
    for index, beat in expected_beats() key index { <Mark kind="expected" beat={beat}/> }
    for sound in perch.bird.ear.sounds key sound.at {
      <circle class="heard" cx={place_of(sound.at)} cy="52" r={2.0 + 0.6 * F64(sound.weight)}/>
    }
    <text x="14" y="20">
      <tspan class="heard-key">"● "</tspan>
      "sounds heard"
      <tspan dx="14" class="danced-key">"❙ "</tspan>
      "its beats"
    </text>
    <text x={@present} dx="10" y="20">"guesses"</text>
  </svg>
}

view Mark(kind: Literal, beat: Beat) {
  live place = place_of(beat.at)

  <line
    class={kind}
    class.one={beat.is_one}
    x1={@place}
    x2={@place}
    y1={if beat.is_one { 29 } else { 32 }}
    y2={if beat.is_one { 78 } else { 72 }}
  />
  if beat.is_one { <text class="numeral" x={@place} dx="6" y="40">"1"</text> }
}

fn place_of(time: Int) -> Text {
  "{(100.0 * F64(time - perch.now + past_ms) / F64(past_ms + future_ms)).to_fixed(2)}%"
}

fn expected_beats() -> List<Beat> {
  if perch.bird.is_napping() { return [] }
  pulse = perch.bird.ear.pulse() else return []
  first = pulse.beat_after(perch.now)
  List.filled_by(
    future_ms.ceil_div(pulse.period),
    beat => perch.beat_at(first + beat * pulse.period),
  )
}

view Pendulum(part: Part) {
  live cycles = perch.bird.dance?.cycles_of(part, perch.now) else 0.5

  <li data-part={part.name}>
    <b>"{part.label} "</b>
    <svg viewBox="-26 -6 52 12" aria-hidden="true">
      <path d="M-20 0 H20"/>
      <circle cx={(20.0 * (pi * @cycles).cos()).to_fixed(1)} r="5"/>
    </svg>
    <span>{perch.bird.dance?.pace_of(part).label else "still"}</span>
  </li>
}
