// The moves that the bird is practicing, and the ones that it has learned.
import icons { Icon }
import ../perch
import ../picture/cockatoo { Cockatoo }
import ../picture/pose
import ../rules/moves { Move }
import ../rules/names { describe }
import ../saved
import ./any_finger_button { AnyFingerButton }
import ./billing { BeatDots }
import ./forgetting

// The bird changes at every frame, so the cards follow only these parts of it.
live current_move = perch.bird.dance?.move
live request = perch.bird.request
live boredom = perch.bird.boredom

pub view Tricks() {
  live practicing = saved.memory.practicing()
  live repertoire = saved.memory.repertoire()

  <div class="tricks" class.under-pile={forgetting.is_undo_on_offer} tabindex="-1">
    if not @practicing.is_empty() {
      <h2>"Practicing " <small>"{@practicing.size} to sleep on"</small></h2>
      <ul id="practicing">
        for move in @practicing.reversed() key move { <Card move={move}/> }
      </ul>
    }
    <h2>"Repertoire " <small>{@repertoire.size.with_noun("move", "moves")}</small></h2>
    if @repertoire.is_empty() {
      <ol class="lesson">
        <li><b>"Drum"</b>" until your bird starts to experiment."</li>
        <li><b>"Applaud"</b>" the moves that you'd like to keep."</li>
        <li><b>"Let it nap,"</b>" and they'll stick."</li>
      </ol>
    }
    <ul id="repertoire">
      for move in @repertoire.reversed() key move { <Card move={move}/> }
    </ul>
  </div>
}

view Card(move: Move) {
  live name = saved.memory.name_of(move)

  <li class="trick" class.dancing={@current_move == move}>
    <svg class="portrait" viewBox="-205 -385 410 410" aria-hidden="true">
      <Cockatoo pose={pose.portrait(move.steps[0])}/>
    </svg>
    <div>
      <h3>{@name}</h3>
      <p class="steps">{describe(move)}</p>
      <p class="facts"><BeatDots move={move} lit={move.beats()}/>{facts(move)}</p>
      if @boredom.is_bored_of(move) { <p class="stale">"Bored of this for now"</p> }
    </div>
    <div class="buttons">
      <AnyFingerButton
        class="ghost icon small"
        class.requested={@request == move}
        aria-label="Ask for {@name}"
        data-tip="Ask for it next"
        on.press={perch.ask_for(move)}
      >
        <Icon name={icons.play}/>
      </AnyFingerButton>
      <button
        class="ghost icon small"
        aria-label="Forget {@name}"
        data-tip="Forget it"
        on.click={forgetting.ask_to_forget(move)}
      >
        <Icon name={icons.x}/>
      </button>
    </div>
  </li>
}

fn facts(move: Move) -> Text {
  limit = move.top_tempo().map(tempo => " · up to {tempo} bpm") else ""
  "{move.beats()} beats · ♥ {saved.memory.cheers_for(move)}{limit}"
}
