// What's kept in the browser between visits. Every open tab shares it.
import storage
import ./rules/memory { Memory }
import ./rules/moves { Move }

live slot = storage.slot("cockatoo", Memory())

pub live memory = @slot.value

pub fn applaud(move: Move) { @slot.change(it => it.applaud(move)) }

pub fn forget(move: Move) { @slot.change(it => it.forget(move)) }
