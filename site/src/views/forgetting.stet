// Asks before a move is forgotten, and then offers to undo that.
import widgets/dialog
import widgets/toasts
import ../rules/memory { Forgotten }
import ../rules/moves { Move }
import ../saved

const undo_seconds = 15

pub live is_undo_on_offer = offer_undo.running

pub action ask_to_forget(move: Move) {
  skip if running

  detail = "The move and its applause will go. You'll have {undo_seconds} seconds to undo that."
  if await dialog.confirm(
    "Forget the {saved.memory.name_of(move)}?",
    detail: detail,
    accept: "Forget it",
    is_destructive: true,
  ) {
    // Another tab may have forgotten it while the question was open.
    forgotten = saved.forget(move) else return
    offer_undo(take forgotten)
  }
}

action offer_undo(take forgotten: Forgotten) {
  overlap if running

  notice = "{saved.name} forgot the {forgotten.trick.name}."
  if await toasts.show_with_button(notice, "Undo", duration: 1s * undo_seconds) {
    saved.undo_forget(forgotten)
  }
}
