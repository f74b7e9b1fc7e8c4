import unicode

// Every character that Unicode calls white space, or says isn't shown.
fn unseen_chars() -> List<Char> {
  var found = List<Char>()
  for property in ["White_Space", "Default_Ignorable_Code_Point"] {
    ranges = unicode.property_ranges(property) else panic("Unicode has this property")
    for range in ranges.chunks(2) {
      for code in range[0]..=range[1] { found.push(Char.of(u32(code)) else continue) }
    }
  }

  found
}

test "no name, justification or note may look empty" {
  chars = unseen_chars()
  expect chars.size > 4_000
  for char in chars {
    for text in ["{char}", "{char} {char}"] {
      expect Name.of(text) is none and Prose.of(text) is none
    }
  }
}

// Persian needs a zero-width non-joiner, and an emoji may have a joiner or end with a selector.
test "unseen characters are fine beside ones that show" {
  text = each("می\u{200c}خواهم", "👩\u{200d}🔬", "Hearts ❤\u{fe0f}", "co\u{ad}operate", "0")
  expect Name.of(text) is not none and Prose.of(text) is not none
}
