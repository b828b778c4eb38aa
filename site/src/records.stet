// The sketchbook, which is kept in the browser.
import storage
import ./rules/drill { Drill }
import ./rules/salvage
import ./rules/sketch { Sketch }
import ./rules/sketchbook { Sketchbook }

const storage_key = "sketchbook"

live saved = storage.slot(storage_key, Sketchbook {}, from_text: salvage.read_saved)

pub live book = @saved.value
pub live is_unreadable = @saved.is_unreadable

// When a save would lose any of the old text, the slot keeps a copy of it under a key of its own.
fn keys_of_copies() -> List<Text> {
  Storage.keys(:local).filter(key => key.starts_with("{storage_key}."))
}

// An earlier version left those behind when it erased the sketchbook.
pub var had_copies = not keys_of_copies().is_empty()

// Whether the latest attempt was left out, for being a second try at its animal.
pub var was_repeat = false

// The drill that the latest one is compared with.
pub var earlier_drill: Drill? = none

pub fn keep(sketch: Sketch) { @was_repeat = not @saved.change(it => it.add(sketch)) }

pub fn keep_drill(finished: Drill) { @earlier_drill = @saved.change(it => it.add_drill(finished)) }

pub fn erase() {
  // A slot saves only a change, and to it a sketchbook with nothing readable is blank already.
  _ = Storage.set(:local, storage_key, none)
  @saved.set(Sketchbook {})

  // These go last, since that save may make one.
  for key in keys_of_copies() { _ = Storage.set(:local, key, none) }
  @had_copies = false
}
