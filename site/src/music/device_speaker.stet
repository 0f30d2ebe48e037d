// The real speaker. Every note goes through the backlog, and on to the audio device if that runs.
import ./audio_clock { AudioClock, Reading }
import ./audio_device { AudioDevice }
import ./backlog { Backlog }
import ./speaker { Speaker }
import ./synth { Note, Voice }

var clock = AudioClock()
var backlog = Backlog()

pub data DeviceSpeaker {}

pub DeviceSpeaker is Speaker {
  fn play(self, note: Note) { queue_and_sound((waiting, now) => waiting.add(note, now)) }

  fn retry(self, voice: Voice) {
    queue_and_sound((waiting, now) => waiting.ask_again(voice, now))
  }

  fn earliest(self, now: Int) -> Int? {
    (state, reading) = try AudioDevice.read()
    if state != :running { return none }
    max(now, (1000.0 * (reading.page + reading.longest_lag())).ceil().to_int_clamped())
  }

  fn wake(self) { AudioDevice.wake() }
}

// Lets `queue` put a note in the backlog, and sounds that now, or else as soon as the audio runs.
fn queue_and_sound(queue: pure fn(edit Backlog, Int)) {
  (state, reading) = AudioDevice.read() else return
  queue(edit @backlog, reading.page_ms())
  if state == :running { return sound_backlog(reading) }
  AudioDevice.wake()
  wait_for_audio()
}

action wait_for_audio() {
  restart if running

  loop {
    await sleep(10ms)
    (state, reading) = AudioDevice.read() else return
    if state == :running { return sound_backlog(reading) }
    if not @backlog.is_waiting(reading.page_ms()) { return }
  }
}

fn sound_backlog(now: Reading) {
  for note in @backlog.release(now.page_ms()) {
    AudioDevice.start(note, @clock.start_of(note.at, now))
  }
}
