// A cockatoo that finds your beat, invents moves, and learns the ones that you applaud.
import widgets/dialog
import widgets/toasts
import widgets/tooltips
import ./keys
import ./music/speaker { Speaker, WebAudio }
import ./saved
import ./views/hearing { Hearing }
import ./views/help { Help }
import ./views/pads { Pads }
import ./views/profile { Profile }
import ./views/records { Records }
import ./views/stage { Stage }
import ./views/tricks { Tricks }

with Speaker = WebAudio {}

claim before saved.forget(_) { dialog.confirm returned true }

view Page() {
  <div id="room" class="page dark" tabindex="-1" on.keydown={keys.press(event)}>
    <header>
      <h1>"Dancing With a " <em>"Cockatoo"</em></h1>
      <Help/>
    </header>
    <main>
      <Stage/>
      <Hearing/>
      <Pads/>
    </main>
    <aside>
      <Profile/>
      <Records/>
      <Tricks/>
    </aside>
    <dialog.ConfirmDialog/>
    <toasts.ToastList/>
    <tooltips.Tooltips/>
  </div>
}
