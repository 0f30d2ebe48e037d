// The controls under the stage.
import icons { Icon }
import ../drums { Drum }
import ../perch
import ./any_finger_button { AnyFingerButton }

pub view Pads() {
  <div class="pads">
    for drum in Drum.all { <Pad drum={drum}/> }
    <AnyFingerButton
      class="plain pad applause"
      class.deserved={perch.bird.spotlight?.is_applauded == false}
      aria-label="Applaud"
      on.press={perch.applaud()}
    >
      <strong><Icon name={icons.heart}/>"Applaud"</strong>
      <kbd>"Space"</kbd>
    </AnyFingerButton>
    <button class="plain pad nap" aria-label="Nap" on.click={perch.nap()}>
      <strong><Icon name={icons.moon}/>"Nap"</strong>
      <small>
        if perch.bird.is_napping() {
          "asleep"
        } else if perch.bird.is_sleepy() {
          "ready for one"
        } else {
          "not sleepy yet"
        }
      </small>
    </button>
  </div>
}

// A drum sounds as it's pressed, since a click comes too late. A click with no count is from the
// keyboard or a screen reader, which send no press.
view Pad(drum: Drum) {
  <button
    class="plain pad drum-{drum.name}"
    class.ringing={drums.is_ringing(drum)}
    aria-label={drum.label}
    on.pointerdown={if event.button == 0 { drums.strike(drum, event.time_stamp) }}
    on.pointerup={if event.button == 0 and (event.touch or event.pen) { drums.lift(drum) }}
    on.click={if event.click_count == 0 { drums.strike(drum, event.time_stamp) }}
  >
    <strong>{drum.label}</strong>
    <kbd>{drum.letters.first_bytes(1).upper_ascii()}</kbd>
  </button>
}
