// Makes doubled quotes single, so that each field's value is one run of bytes.

import ./records { Fields }

// Its lists are reused from row to row.
pub type Unescaper { text: List<u8> = [], ends: List<Size> = [] }

pub fn Unescaper.new() -> Unescaper { Unescaper {} }

// Leaves out the bytes at `escapes`, which count from the same origin as the fields' ends.
pub fn Unescaper.load(edit self, fields: Fields, escapes: [Size]) {
  @text.clear()
  var copied = 0
  for escape in escapes {
    @text.extend(fields.text[copied..escape - fields.origin])
    copied = escape - fields.origin + 1
  }

  @text.extend(fields.text[copied..])

  @ends.clear()
  var removed = 0
  for end in fields.ends {
    while removed < escapes.size and escapes[removed] < end { removed += 1 }
    @ends.push(end - fields.origin - removed)
  }
}

pub fn Unescaper.fields(self) -> Fields { Fields { text: @text, ends: @ends, origin: 0 } }
