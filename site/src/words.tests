// The characters that XML 1.0 allows.
fn is_xml(letter: Char) -> Bool {
  Int(letter) is 0x9 | 0xa | 0xd | 0x20..=0xd7ff | 0xe000..=0xfffd | 0x10000..=0x10ffff
}

test "whatever a name holds, its title can be seen, and can go in an SVG file" {
  for code in 0..=0x10100 {
    letter = Char.of(u32(code)) else continue
    for name in ["{letter}", "a{letter}b"] {
      expect title(name).char_list().all(is_xml) and not title(name).is_blank()
    }

    if code >= 0x20 and is_xml(letter) { expect title("a{letter}b") == "a{letter}b" }
  }
}

expect file_stem("...") == "nameless-engine"

test "a file's stem is never empty, and never starts with a dot, which a browser would drop" {
  pieces = ["", ".", " ", "\t", "a"]
  stem = file_stem(each(pieces) + each(pieces) + each(pieces))
  expect not stem.is_empty() and not stem.starts_with(".")
}
