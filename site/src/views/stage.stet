// The bird on its branch, with a few words on what it's doing.
import ../perch
import ../picture/cockatoo { Cockatoo }
import ../picture/scenery { Scenery }

const frame = "-225 -415 450 490"

pub view Stage() {
  <section class="stage" aria-label="Stage">
    // The scenery has a layer of its own, so that it isn't painted again for every frame.
    <svg viewBox={frame} aria-hidden="true"><Scenery/></svg>
    <svg class="performer" viewBox={frame} role="img" aria-label="A cockatoo on a branch">
      <Cockatoo pose={perch.shown_pose}/>
      if perch.bird.ear.is_puzzled() { <text class="thought" x="90" y="-270">"?!"</text> }
    </svg>
    <Guess/>
  </section>
}

view Guess() {
  <p class="guess">
    if perch.bird.ear.belief is some(belief) {
      <span><strong>"{belief.pulse.beats_a_minute()}"</strong>" bpm"</span>
      <small>
        if belief.doubts > 0 {
          "wait, what?"
        } else if belief.certainty < 65 {
          "probably…"
        } else {
          "got it!"
        }
      </small>
    } else if not perch.bird.ear.sounds.is_empty() {
      <span><strong>"?"</strong>" bpm"</span>
      <small>"listening…"</small>
    }
  </p>
}
