// The sketchbook, which is kept in the browser.
import storage
import ./rules/sketchbook { Sketch, Sketchbook }

live saved = storage.slot("sketchbook", Sketchbook {})

pub live book = @saved.value

// Whether the latest attempt was left out, for being a second try at its animal.
pub var was_repeat = false

pub fn keep(sketch: Sketch) { @was_repeat = not @saved.change(it => it.add(sketch)) }

pub fn erase() { @saved.set(Sketchbook {}) }
