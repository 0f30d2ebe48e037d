// The jukebox's controls.
import icons { Icon }
import ../jukebox
import ../music/band { fastest_tempo, slowest_tempo }
import ../music/tunes { Tune }

pub view Records() {
  <section class="jukebox" aria-label="Jukebox">
    <header>
      <h2>"Jukebox"</h2>
      <button
        class="small"
        aria-pressed={jukebox.is_sly}
        data-tip="Changes the tempo without warning"
        on.click={jukebox.toggle_slyness()}
      >
        <Icon name={icons.venetian_mask}/>"Sly DJ"
      </button>
    </header>
    <div class="records">
      for tune in Tune.all {
        is_playing = jukebox.playing == tune
        <button aria-pressed={is_playing} on.click={jukebox.toggle(tune)}>
          <Icon name={if is_playing { icons.square } else { icons.play }}/>{tune.title}
        </button>
      }
    </div>
    <div class="tempo">
      <input
        type="range"
        aria-label="Tempo"
        min={slowest_tempo}
        max={fastest_tempo}
        disabled={jukebox.playing is none}
        value={jukebox.tempo}
        on.input={jukebox.set_tempo(value)}
      />
      <span>
        if jukebox.playing is none { "Tempo" } else { "{jukebox.tempo} bpm" }
      </span>
    </div>
  </section>
}
