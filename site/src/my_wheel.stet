// Keeps the player's wheel in the browser.
import storage
import ./rules/rim { Rim, standard }
import ./rules/sounds { Drum }
import ./rules/wheel { Slot }

live saved = storage.slot("wheel", standard)

pub live rim = @saved.value

// A tab that was frozen may have missed another tab's change.
pub fn latest() -> Rim {
  @saved.read_again()
  @saved.value
}

pub fn put(slot: Slot, drum: Drum?) { @saved.change(it => it.put(slot, drum)) }
