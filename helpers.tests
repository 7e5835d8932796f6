// Helpers that the tests share.

import ./label { Label }
import ./name { Name }

pub fn named(text: Str) -> Name { Name.parse(text) else panic("{text} isn't a valid name") }

pub fn small_label(text: Str) -> Label {
  Label { serial: 73, name: named(text), blocks: 64, is_index: false }
}
