// The place in the browser's storage where the village is kept. Every tab has the same one.
import json
import storage
import ./saves { Save }

const storage_key = "village"

// This goes up whenever another tab may have saved.
pub var alerts = 0

live slot = storage.slot<Save?>(storage_key, none, on.outside_change: @alerts += 1)

// A tab that was frozen, or left for another page, may not have been told of the others' saves.
task alert_on_return {
  loop {
    await Window.wait_for(["visibilitychange", "pageshow"])
    @alerts += 1
  }
}

// What the page found as it opened, unless that couldn't be read.
pub var opening_save = @slot.value

// This reads round the slot, which may not have heard yet of a save that was made a moment ago.
pub fn read() -> Save? { json.try_decode<Save>(try Storage.get(:local, storage_key)) }

pub fn write(take save: Save) { @slot.set(save) }
