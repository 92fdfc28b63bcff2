import unicode

test "just the characters that Unicode calls direction controls are left out" {
  // These are the first and the last of each range.
  bounds = unicode.property_ranges("Bidi_Control") else panic("that's a property")
  for code in 0..0x3000 {
    character = Char.of(code) else panic("that's a character")
    is_control = bounds.chunks(2).any(range => range[0] <= code <= range[1])
    expect undirected("a{character}b") == if is_control { "ab" } else { "a{character}b" }
  }
}
