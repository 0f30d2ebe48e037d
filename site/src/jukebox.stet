// Plays a tune into the room. The bird gets only its sounds, as it does with the drums.
import ./music/band { Band, Tempo }
import ./music/speaker { Speaker }
import ./music/tunes { Tune }
import ./perch

pub var playing: Tune? = none
pub var tempo: Tempo = 116
pub var is_sly = false

pub fn toggle(tune: Tune) {
  if @playing == tune { return stop() }
  @playing = tune
  @tempo = tune.tempo
}

pub fn stop() { @playing = none }

pub fn set_tempo(chosen: Tempo) { @tempo = chosen }

pub fn toggle_slyness() { @is_sly = not @is_sly }

task play {
  restart on @playing

  tune = @playing else return
  var band = Band(tune, perch.now)
  loop {
    now = perch.milliseconds(await Window.next_frame())

    // The bird hears each note at its time, so the band has to wait for the speaker.
    earliest = Speaker.earliest(now) else {
      Speaker.wake()
      continue
    }

    for note in band.upcoming_notes(earliest, @tempo) { perch.play(note) }
  }
}

task meddle {
  run while @is_sly and @playing is not none
  restart on @playing

  loop {
    await sleep(15s)
    percent = 120 + Random.below(25)
    choices = [@tempo * percent / 100, @tempo * 100 / percent].filter_map(Tempo.of)
    @tempo = choices[Random.below(choices.size)]
  }
}
