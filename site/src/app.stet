// A cockatoo that finds your beat, invents moves, and learns the ones that you applaud.
import ./keys
import ./music/speaker { Speaker, WebAudio }
import ./views/hearing { Hearing }
import ./views/pads { Pads }
import ./views/stage { Stage }

with Speaker = WebAudio {}

view Page() {
  <div class="page dark" on.keydown={keys.press(event)}>
    <header><h1>"Dancing With a " <em>"Cockatoo"</em></h1></header>
    <main>
      <Stage/>
      <Hearing/>
      <Pads/>
    </main>
  </div>
}
