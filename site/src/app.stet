// A cockatoo that finds your beat, invents moves, and learns the ones that you applaud.
import widgets/dialog
import widgets/toasts
import widgets/tooltips
import ./keys
import ./music/air { Air }
import ./music/audio_device { AudioDevice }
import ./music/browser_audio { BrowserAudio }
import ./music/device_speaker { DeviceSpeaker }
import ./music/speaker { Speaker }
import ./perch
import ./rules/bird { Bird }
import ./rules/memory { Memory }
import ./saved
import ./views/hearing { Hearing }
import ./views/help { Help }
import ./views/notices { Notices }
import ./views/pads { Pads }
import ./views/profile { Profile }
import ./views/records { Records }
import ./views/stage { Stage }
import ./views/tricks { Tricks }

with AudioDevice = BrowserAudio {}
with Speaker = DeviceSpeaker {}

claim before saved.forget(_) { dialog.confirm returned true }
claim before Memory.forget { dialog.confirm returned true }

// Undo brings back only what a Forget took from the save, and uses that up as it does.
claim never uses Memory.forget except [saved.forget]
claim never uses Memory.undo_forget except [saved.undo_forget]
claim before saved.undo_forget(_) { toasts.show_with_button returned true }

// Applause is saved only for the move that earned it.
claim before Memory.applaud(_, move) {
  any Bird.take_applause returned earned { earned == move }
}

// The bird gets only the notes that the speaker got, and its clock never runs ahead of the page's.
claim before Air.carry(_, note) { DeviceSpeaker.play(note: note) called }

// No nap begins without the sounds that are already on their way being marked as leftovers.
claim never uses Bird.lie_down except [Air.lay_down]

claim before Bird.advance(_, _, now) {
  any Window.next_frame returned frame { now == perch.milliseconds(frame) }
}

view Page() {
  <div id="room" class="page dark" tabindex="-1" on.keydown={keys.press(event)}>
    <header>
      <h1>"Dancing With a " <em>"Cockatoo"</em></h1>
      <Help/>
    </header>
    <main>
      <Stage/>
      <Hearing/>
      <Pads/>
    </main>
    <aside>
      <Profile/>
      <Records/>
      <Tricks/>
    </aside>
    <dialog.ConfirmDialog/>
    <Notices/>
    <tooltips.Tooltips/>
  </div>
}
