// Reads back what the page shows.
import test_tabs { BrowserTab, css }
import ../rules/anatomy { Place }

pub fn heading(tab: BrowserTab) -> Text { tab.texts(css("h1"))[0] }

pub fn current_place(tab: BrowserTab) -> List<Text> {
  tab.texts(css("[role=tab][aria-selected=true]"))
}

pub fn marks(tab: BrowserTab) -> List<Text> { tab.texts(css(".report .mark")) }

// Whatever the Proportion card says after its mark and its explanation.
pub fn first_score(tab: BrowserTab) -> List<Text> {
  tab.texts(css(".marks > :first-child dd"))[2..]
}

pub fn column(tab: BrowserTab, number: Int) -> List<Text> {
  tab.texts(css(".report tbody tr > :nth-child({number})"))
}

pub fn says_it_keeps_the_first_try(tab: BrowserTab) -> Bool {
  tab.has_text(css(".encore"), "your sketchbook keeps your first try")
}

// What the open sketchbook shows of one bone's drills.
pub fn drills_shown(tab: BrowserTab, place: Place) -> List<Text> {
  tab.texts(css("[data-drill={place.name}] li"))
}

// What the open sketchbook says of any damage.
pub fn notices(tab: BrowserTab) -> List<Text> { tab.texts(css(".sketchbook .damage")) }

// Measures a drawn bone, as the distance between the pin that it hangs from and the next one's.
pub fn drawn_length(tab: BrowserTab, within: Str, place: Str, next: Str) -> Text {
  (from, to) = (joint(tab, within, place), joint(tab, within, next))
  (to.0 - from.0).hypot(to.1 - from.1).to_fixed(0)
}

pub fn transform_of(tab: BrowserTab, within: Str, place: Str) -> Text {
  tab.attribute(css("{within} [data-place={place}]:not(.far) > g"), "transform")
    else panic("it isn't placed")
}

fn joint(tab: BrowserTab, within: Str, place: Str) -> (F64, F64) {
  transform = transform_of(tab, within, place)
  numbers = transform
    .replace("translate(", "")
    .replace(")", "")
    .words()
    .list()
    .filter_map(word => word.to_float())
  (numbers[0], numbers[1])
}
