// The hint that the player has asked for. It follows Undo and Redo, and goes with the next move.
import ../play/hints { Hint, hint_for }
import ./works

var is_wanted = false

pub live hint: Hint? = if @is_wanted { hint_for(works.ford, works.built.layout) } else { none }
pub live outlined = @hint?.outlined(works.ford) else []

pub fn ask() { @is_wanted = true }

pub fn put_away() { @is_wanted = false }
