// What's kept in the browser between visits. Every open tab shares it.
import storage
import widgets/toasts
import ./rules/memory { Forgotten, Memory }
import ./rules/moves { Move }
import ./rules/salvage { read_whole, salvage }

pub const default_name = "Biscuit"

const key = "cockatoo"

// The slot reads only a whole save, so it keeps a damaged one aside as it saves over it.
live slot = storage.slot(key, Memory(), from_text: read_whole)
live name_slot = storage.slot<Text>("cockatoo-name", default_name)

// The damaged save that the person has been told about, while it's still there.
var damaged_save: Text? = none

// What could be read of that, until the next change hands it to the slot.
var salvaged: Memory? = none

pub live memory = @salvaged else @slot.value
pub live typed_name = @name_slot.value
pub live name: Text = if @typed_name.is_blank() { default_name } else { @typed_name.trim() }

pub fn rename(typed: Str) { @name_slot.set(typed) }

pub fn applaud(move: Move) { change(it => it.applaud(move)) }

pub fn forget(move: Move) -> Forgotten? { change(it => it.forget(move)) }

// This uses up `forgotten`.
pub fn undo_forget(take forgotten: Forgotten) { change(it => it.undo_forget(forgotten)) }

pub fn nap() -> List<Move> { change(it => it.nap()) }

pub fn come_back(now: Moment) -> List<Move> { change(it => it.come_back(now)) }

pub fn note_dancing(now: Moment) { change(it => it.note_dancing(now)) }

fn change<R: Owned>(make_change: pure fn(edit Memory) -> R) -> R {
  // This tab may not have heard of the save that it's about to change.
  check_for_damage()
  if @salvaged.take() is some(readable) { @slot.set(readable) }
  @slot.change(make_change)
}

live other_tabs = storage.watch(key, on.outside_change: check_for_damage())

task check_on_opening { check_for_damage() }

fn check_for_damage() {
  @slot.read_again()
  save = if @slot.is_unreadable { Storage.get(:local, key) } else { none }
  if save == @damaged_save { return }

  @damaged_save = save
  @salvaged = none
  notice = if salvage(save else return) is some(found) {
    @salvaged = found.memory
    "{@name}'s save was damaged, {loss(found.lost)}."
  } else {
    "{@name}'s save couldn't be read."
  }

  toasts.show(notice, kind: :warning, duration: 0s)
}

fn loss(moves: Int) -> Text {
  if moves == 0 { return "but no move was lost" }
  "and {moves.with_noun("move was", "moves were")} lost"
}
