// What's kept in the browser between visits. Every open tab shares it.
import storage
import ./rules/memory { Memory }
import ./rules/moves { Move }

pub const default_name = "Biscuit"

live slot = storage.slot("cockatoo", Memory())
live name_slot = storage.slot<Text>("cockatoo-name", default_name)

pub live memory = @slot.value
pub live typed_name = @name_slot.value
pub live name: Text = if @typed_name.is_blank() { default_name } else { @typed_name.trim() }

pub fn rename(typed: Str) { @name_slot.set(typed) }

pub fn applaud(move: Move) { @slot.change(it => it.applaud(move)) }

pub fn forget(move: Move) { @slot.change(it => it.forget(move)) }

pub fn nap() -> List<Move> { @slot.change(it => it.nap()) }

pub fn come_back(now: Moment) -> List<Move> { @slot.change(it => it.come_back(now)) }

pub fn note_dancing(now: Moment) { @slot.change(it => it.note_dancing(now)) }
