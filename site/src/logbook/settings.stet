// The player's name, and whether the sound is off. Each is in a slot.
import storage
import ../challenge { tidy_name }

live name_slot = storage.slot<Text>("name", "")
pub live name = tidy_name(@name_slot.value)

pub fn save_name(typed: Str) { @name_slot.set(tidy_name(typed)) }

live muted_slot = storage.slot("muted", false)
pub live is_muted = @muted_slot.value

pub fn toggle_mute() { @muted_slot.set(not @is_muted) }
