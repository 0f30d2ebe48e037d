// The bird on its branch, with a few words on what it's doing.
import ../perch
import ../picture/cockatoo { Cockatoo }
import ../picture/scenery { Scenery }
import ../speech
import ./billing { Billing }
import ./caption { Caption }

const frame = "-225 -415 450 490"

pub view Stage() {
  live is_napping = perch.bird.is_napping()

  <section class="stage" class.night={@is_napping} aria-label="Stage">
    // The scenery has a layer of its own, so that it isn't painted again for every frame.
    <svg class="scenery" viewBox={frame} aria-hidden="true"><Scenery/></svg>
    <svg class="performer" viewBox={frame} role="img" aria-label="A cockatoo on a branch">
      <Cockatoo pose={perch.shown_pose}/>
      if @is_napping {
        <Snores/>
      } else if perch.bird.ear.is_puzzled() {
        <text class="thought" x="-170" y="-230">"?!"</text>
      }
      if speech.remark == :delighted { <Hearts/> }
      if speech.remark is some(remark) { <Bubble words={remark.words}/> }
    </svg>
    <p class="sr-only" role="status">{speech.remark?.words else ""}</p>
    <div class="headlines">
      if not @is_napping { <Guess/> }
      if perch.bird.dance is some(dance) { <Billing dance={dance}/> }
    </div>
    <Caption/>
  </section>
}

view Bubble(words: Str) {
  <g class="bubble">
    <path d="M82 -292 h120 a21 21 0 0 1 0 42 h-92 l-26 17 l6 -17 h-8 a21 21 0 0 1 0 -42Z"/>
    <text x="142" y="-265">{words}</text>
  </g>
}

view Snores() {
  <g transform="translate(70 -190)">
    for snore in 0..3 {
      <text class="snore" style.animation-delay="{snore * 800}ms">"z"</text>
    }
  </g>
}

view Hearts() {
  for heart in 0..12 {
    <g transform="translate({(heart * 7 % 12) * 36 - 198} {-20 - heart % 3 * 40})">
      <path
        class="heart"
        style.animation-delay="{heart * 45}ms"
        d="M0 12 C-26 -6 -10 -22 0 -8 C10 -22 26 -6 0 12Z"
      />
    </g>
  }
}

view Guess() {
  <p class="guess">
    if perch.bird.ear.belief is some(belief) {
      <span>
        <strong>"{belief.pulse.beats_a_minute()}"</strong>
        " bpm "
        if perch.bird.ear.bar() is some(bar) { <b class="count">"in {bar}"</b> }
      </span>
      <small>
        if belief.doubts > 0 {
          "wait, what?"
        } else if belief.certainty < 65 {
          "probably…"
        } else {
          "got it!"
        }
      </small>
    } else if not perch.bird.ear.sounds.is_empty() {
      <span><strong>"?"</strong>" bpm"</span>
      <small>"listening…"</small>
    }
  </p>
}
