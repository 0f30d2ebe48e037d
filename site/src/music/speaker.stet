// Plays notes through the browser's Web Audio.
import browser
import ./audio_clock { AudioClock, Reading }
import ./backlog { Backlog }
import ./synth { Note, Voice, sample_rate, samples }

pub port Speaker {
  // Plays a note at its time on the page's clock, or at once if that has passed. If the audio isn't
  // running and doesn't start soon, the note is left out.
  play(note: Note)

  // Tries again to play this voice's latest note, if that hasn't sounded.
  retry(voice: Voice)

  // The earliest time, from `now` on, at which a note could be heard. There's none while the
  // browser has suspended its audio.
  earliest(now: Int) -> Int?
}

// The browser's audio. It's a port so that a test can suspend that, or make it lag or tick
// coarsely.
pub port AudioDevice {
  // There's none if the browser has no Web Audio.
  read() -> (AudioContextState, Reading)?

  // Asks for the audio to run, which the browser may refuse.
  wake()

  // `time` is on the audio clock, which stands still while the audio is suspended.
  start(note: Note, time: F64)
}

var clock = AudioClock()
var backlog = Backlog()

pub data WebAudio {}

pub WebAudio is Speaker {
  fn play(self, note: Note) { ask((waiting, now) => waiting.add(note, now)) }

  fn retry(self, voice: Voice) { ask((waiting, now) => waiting.ask_again(voice, now)) }

  fn earliest(self, now: Int) -> Int? {
    (state, reading) = try AudioDevice.read()
    if state != :running {
      AudioDevice.wake()
      return none
    }

    max(now, (1000.0 * (reading.page + reading.longest_lag())).ceil().to_int_clamped())
  }
}

fn ask(change: pure fn(edit Backlog, Int)) {
  (state, reading) = AudioDevice.read() else return
  change(edit @backlog, reading.page_ms())
  if state == :running { return start_backlog(reading) }
  AudioDevice.wake()
  wait_for_audio()
}

action wait_for_audio() {
  restart if running

  loop {
    await sleep(10ms)
    (state, reading) = AudioDevice.read() else return
    if state == :running { return start_backlog(reading) }
    if not @backlog.is_waiting(reading.page_ms()) { return }
  }
}

fn start_backlog(now: Reading) {
  for note in @backlog.release(now.page_ms()) {
    AudioDevice.start(note, @clock.start_of(note.at, now))
  }
}

pub data BrowserAudio {}

pub BrowserAudio is AudioDevice {
  fn read(self) -> (AudioContextState, Reading)? {
    Rig { context, .. } = try made_rig()
    (context.state, read_clocks(context))
  }

  fn wake(self) {
    if made_rig() is some(Rig { context, .. }) { resume(context) }
  }

  fn start(self, note: Note, time: F64) {
    Rig { context, volume, buffers } = made_rig() else return
    source = AudioBufferSourceNode(
      context,
      buffer: buffers[Int(note.voice)],
      playback_rate: note.playback_rate(),
    )
    source.connect(volume)
    source.start(time)
  }
}

data Rig { context: AudioContext, volume: GainNode, buffers: List<AudioBuffer> }

// A browser allows sound only after a click, a tap or a key press, so this is made for the first
// note.
var rig: Rig? = none

fn set_up() -> Rig {
  context = AudioContext()
  volume = GainNode(context, gain: 0.7)
  limiter = DynamicsCompressorNode(context, threshold: -8, knee: 6, ratio: 12)
  volume.connect(limiter)
  limiter.connect(context.destination)
  Rig { context, volume, buffers: Voice.all.map(voice => buffer_of(voice, context)) }
}

fn buffer_of(voice: Voice, context: AudioContext) -> AudioBuffer {
  wave = samples(voice)
  buffer = context.create_buffer(1, wave.size, sample_rate)
  buffer.copy_to_channel(Float32Array(wave), 0)
  buffer
}

fn made_rig() -> Rig? {
  if @rig is none and window.supports("AudioContext") { @rig = set_up() }
  @rig
}

fn read_clocks(context: AudioContext) -> Reading {
  page = window.performance.now() / 1000.0
  Reading {
    page,
    audio: context.current_time,
    latency: if context.supports("outputLatency") { context.output_latency } else { 0.0 },
    buffer: if context.supports("baseLatency") { context.base_latency } else { 0.0 },
    heard: audio_time_heard(context, page),
  }
}

fn audio_time_heard(context: AudioContext, page: F64) -> F64? {
  if not context.supports("getOutputTimestamp") { return none }
  stamp = context.get_output_timestamp()
  (try stamp.context_time) + page - (try stamp.performance_time) / 1000.0
}

// A phone suspends its audio for a call, or when its screen locks.
action resume(context: AudioContext) {
  restart if running

  // If the browser refuses, the next note asks again.
  await context.resume() catch _ {}
}
