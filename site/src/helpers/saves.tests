// The saved game, for page tests.
import json
import test_tabs { BrowserTab }
import ../rules/plates { PlateNumber, deal }
import ../rules/progress { Progress }
import ./games { moves }

pub fn saved_text(tab: BrowserTab) -> Text? { tab.stored(:unsent, "peepholes") }

// A tab that the browser has frozen doesn't hear what another saves. This puts such a game in the
// place of the one that's saved, and returns its text.
pub fn save_unheard(tab: BrowserTab, plate: PlateNumber, squares: Str, marks: Str) -> Text {
  var progress = Progress()
  progress.play(plate, deal(plate), moves(squares, marks))
  text = json.encode(progress)
  expect saved_text(tab) is some(before) and before != text
  tab.store(:unsent, "peepholes", text, is_heard: false)
  text
}
