// Plays notes through the browser's Web Audio.
import browser
import ./audio_clock { AudioClock, Reading }
import ./synth { Note, Voice, sample_rate, samples }

pub port Speaker {
  // Plays a note at its time on the page's clock, or at once if that has passed.
  play(note: Note)

  // The earliest time, from `now` on, at which a note could be heard. There's none while the
  // browser has suspended its audio.
  earliest(now: Int) -> Int?
}

// What the browser says of its audio. It's a port so that a test can suspend that, or make it lag.
pub port AudioReport {
  // There's none if the browser has no Web Audio.
  read() -> (AudioContextState, Reading)?
}

pub data WebAudio {}

pub WebAudio is Speaker {
  fn play(self, note: Note) { start(note) }

  fn earliest(self, now: Int) -> Int? {
    (state, reading) = try AudioReport.read()
    if state != :running { return none }
    max(now, (1000.0 * (reading.page + reading.latency)).ceil().to_int_clamped())
  }
}

pub data BrowserReport {}

pub BrowserReport is AudioReport {
  fn read(self) -> (AudioContextState, Reading)? {
    Rig { context, .. } = try woken_rig()
    (context.state, read_clocks(context))
  }
}

data Rig { context: AudioContext, volume: GainNode, buffers: List<AudioBuffer> }

// A browser allows sound only after a click or a key press, so this is made for the first note.
var rig: Rig? = none

var clock = AudioClock()

fn set_up() -> Rig {
  context = AudioContext()
  volume = GainNode(context, gain: 0.7)
  limiter = DynamicsCompressorNode(context, threshold: -8, knee: 6, ratio: 12)
  volume.connect(limiter)
  limiter.connect(context.destination)
  Rig { context, volume, buffers: Voice.all.map(voice => buffer_of(voice, context)) }
}

fn buffer_of(voice: Voice, context: AudioContext) -> AudioBuffer {
  wave = samples(voice)
  buffer = context.create_buffer(1, wave.size, sample_rate)
  buffer.copy_to_channel(Float32Array(wave), 0)
  buffer
}

fn woken_rig() -> Rig? {
  if @rig is none and window.supports("AudioContext") { @rig = set_up() }
  if @rig is some(Rig { context, .. }) and context.state != :running { wake(context) }
  @rig
}

fn start(note: Note) {
  Rig { context, volume, buffers } = woken_rig() else return
  source = AudioBufferSourceNode(
    context,
    buffer: buffers[Int(note.voice)],
    playback_rate: note.playback_rate(),
  )
  source.connect(volume)
  source.start(@clock.start_of(note.at, read_clocks(context)))
}

fn read_clocks(context: AudioContext) -> Reading {
  Reading {
    page: window.performance.now() / 1000.0,
    audio: context.current_time,
    latency: if context.supports("outputLatency") { context.output_latency } else { 0.0 },
  }
}

// A phone suspends its audio for a call, or when its screen locks.
action wake(context: AudioContext) {
  restart if running

  // If the browser refuses, the next note asks again.
  await context.resume() catch _ {}
}
