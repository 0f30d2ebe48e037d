// A short guide, behind a button.
import icons { Icon }
import widgets/dialog

pub view Help() {
  var is_open = false

  <button class="ghost" aria-label="How it works" on.click={@is_open = true}>
    <Icon name={icons.info}/><span class="wide-only">"How it works"</span>
  </button>
  if @is_open {
    <dialog.Dialog aria-label="How it works" on.close={@is_open = false}>
      // The focus starts here, so that a phone doesn't open the guide scrolled to its end.
      <h2 tabindex="-1" autofocus style.outline="none">"How to raise a dancer"</h2>
      <p>"Your bird lives in this browser, and remembers what you teach it."</p>
      <Tip title="It only has its ears.">
        "Every letter key is a drum. The bird guesses the next beat from the sounds so far, "
        "even with the jukebox, so a sudden change takes it a moment."
      </Tip>
      <Tip title="It counts from the Boom.">
        "Strike the Boom on the first beat of each bar, and other drums on the rest. "
        "Boom Tak is in 2, Boom Tak Tak is in 3, and Boom Tak Dum Tak is in 4. "
        "After a few bars it has the count, and begins every move on the one."
      </Tip>
      <Tip title="Its body has opinions.">
        "The head likes to swing slowly, the crest faster, and the feet fastest. "
        "It won't start a move that it couldn't finish at the tempo."
      </Tip>
      <Tip title="It plays to the crowd.">
        "Press Space to applaud. That keeps a move, and later inventions borrow its gestures. "
        "But a move that's danced too often gets boring."
      </Tip>
      <Tip title="It learns in its sleep.">
        "A nap makes the two most applauded new moves stick, and half an hour away does them all. "
        "Something happens once it knows three."
      </Tip>
      <footer><button class="primary" on.click={@is_open = false}>"Let's dance"</button></footer>
    </dialog.Dialog>
  }
}

view Tip(title: Str, children: view()) {
  <p><b class="primary">"{title} "</b>children()</p>
}
