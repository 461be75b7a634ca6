// Keeps a name that runs from right to left from taking the words and figures around it along.

// Text that could do that is put in a Unicode isolate, where it has a direction of its own. This
// works in any sentence or label, which a <bdi> wouldn't.
pub fn isolated(name: Str) -> Text {
  var inside = "", can_turn = false
  for c in name.chars {
    can_turn = can_turn or turns_text(c)
    match Int(c) {
      // The name's own isolates could close this one or leave it open, and a paragraph's end
      // closes it too.
      0x2066..=0x2069 => {}
      0x0a | 0x0d | 0x1c..=0x1e | 0x85 | 0x2029 => inside.add(" ")
      else => inside.push_char(c)
    }
  }

  if can_turn { "\u{2068}{inside}\u{2069}" } else { name }
}

fn turns_text(c: Char) -> Bool {
  match Int(c) {
    // The blocks that Unicode keeps for right-to-left scripts.
    0x590..=0x8ff | 0xfb1d..=0xfdff | 0xfe70..=0xfeff => true
    0x10800..=0x10fff | 0x1e800..=0x1efff => true
    // The marks that set a direction.
    0x200f | 0x202a..=0x202e | 0x2066..=0x2069 => true
    else => false
  }
}

expect isolated("Layla’s Pearl 🌴") == "Layla’s Pearl 🌴"
expect isolated("برحي 2") == "\u{2068}برحي 2\u{2069}"
expect isolated("a\u{2069}b\u{2029}c") == "\u{2068}ab c\u{2069}"
