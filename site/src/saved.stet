// What's kept in the browser between visits. Every open tab shares it.
import storage
import ./rules/memory { Memory }
import ./rules/moves { Move }

live slot = storage.slot("cockatoo", Memory())

pub live memory = @slot.value
pub const name = "Biscuit"

pub fn applaud(move: Move) { @slot.change(it => it.applaud(move)) }

pub fn forget(move: Move) { @slot.change(it => it.forget(move)) }

pub fn nap() -> List<Move> { @slot.change(it => it.nap()) }

pub fn come_back(now: Moment) -> List<Move> { @slot.change(it => it.come_back(now)) }

pub fn note_dancing(now: Moment) { @slot.change(it => it.note_dancing(now)) }
