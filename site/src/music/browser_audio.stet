// The real audio device, which is built from the browser's Web Audio.
import browser
import ./audio_clock { Reading }
import ./audio_device { AudioDevice }
import ./synth { Note, Voice, sample_rate, samples }

pub data BrowserAudio {}

pub BrowserAudio is AudioDevice {
  fn read(self) -> (AudioContextState, Reading)? {
    Rig { context, .. } = try made_rig()
    (context.state, read_clocks(context))
  }

  fn wake(self) {
    if made_rig() is some(Rig { context, .. }) { resume(context) }
  }

  fn start(self, note: Note, time: F64) {
    Rig { context, volume, buffers } = made_rig() else return
    source = AudioBufferSourceNode(
      context,
      buffer: buffers[Int(note.voice)],
      playback_rate: note.playback_rate(),
    )
    source.connect(volume)
    source.start(time)
  }
}

data Rig { context: AudioContext, volume: GainNode, buffers: List<AudioBuffer> }

// A browser allows sound only after a click, a tap or a key press, so this is made for the first
// note.
var rig: Rig? = none

fn set_up() -> Rig {
  context = AudioContext()
  volume = GainNode(context, gain: 0.7)
  limiter = DynamicsCompressorNode(context, threshold: -8, knee: 6, ratio: 12)
  volume.connect(limiter)
  limiter.connect(context.destination)
  Rig { context, volume, buffers: Voice.all.map(voice => buffer_of(voice, context)) }
}

fn buffer_of(voice: Voice, context: AudioContext) -> AudioBuffer {
  wave = samples(voice)
  buffer = context.create_buffer(1, wave.size, sample_rate)
  buffer.copy_to_channel(Float32Array(wave), 0)
  buffer
}

fn made_rig() -> Rig? {
  if @rig is none and window.supports("AudioContext") { @rig = set_up() }
  @rig
}

fn read_clocks(context: AudioContext) -> Reading {
  page = window.performance.now() / 1000.0
  Reading {
    page,
    audio: context.current_time,
    latency: if context.supports("outputLatency") { context.output_latency } else { 0.0 },
    buffer: if context.supports("baseLatency") { context.base_latency } else { 0.0 },
    heard: audio_time_heard(context, page),
  }
}

fn audio_time_heard(context: AudioContext, page: F64) -> F64? {
  if not context.supports("getOutputTimestamp") { return none }
  stamp = context.get_output_timestamp()
  (try stamp.context_time) + page - (try stamp.performance_time) / 1000.0
}

// A phone suspends its audio for a call, or when its screen locks.
action resume(context: AudioContext) {
  restart if running

  // If the browser refuses, the next note asks again.
  await context.resume() catch _ {}
}
