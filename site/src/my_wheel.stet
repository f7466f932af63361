// Keeps the player's wheel in the browser, and the changes to it that can be undone.
import storage
import extra/undo
import ./rules/rim { Rim, standard }
import ./rules/rotation { Slot }
import ./rules/sounds { Drum }

var history = undo.History<Rim>.new(max_steps: Size.largest())

// Undo brings back a whole wheel, so going back past another tab's change would erase that too.
live saved =
  storage.slot("wheel", standard, shows_notice: false, on.outside_change: forget_changes())

pub live rim = @saved.value
pub live is_unsaved = @saved.has_failed
pub live can_undo = @history.can_undo()

// A tab that was frozen may have missed another tab's change.
pub fn latest() -> Rim {
  @saved.read_again()
  @saved.value
}

pub fn put(slot: Slot, drum: Drum?) {
  var changed = latest()
  changed.put(slot, drum)
  change_to(changed)
}

pub fn change_to(changed: Rim) {
  before = latest()
  if changed != before { @history.record(before) }
  @saved.set(changed)
}

pub fn undo_change() {
  var earlier = latest()
  if @history.undo(edit earlier) { @saved.set(earlier) }
}

pub fn forget_changes() { @history.clear() }
