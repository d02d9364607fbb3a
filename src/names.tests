test "no name can steer a terminal, or pass for more than one word" {
  for number in 0..0x11_0000 {
    c = Char.of(u32(number)) else continue
    if c.is_unsafe_to_print() or c.is_space() { expect Name.of("A{c}") is none }
  }
}

test "nothing that's invisible can be a name, or hide in one" {
  ranges = unicode.property_ranges("Default_Ignorable_Code_Point") else panic("no such property")
  for range in ranges.chunks(2) {
    for number in range[0]..=range[1] {
      c = Char.of(u32(number)) else panic("not a character")
      for text in ["{c}", "{c}A", "A{c}", "A{c}n", "A-{c}"] { expect Name.of(text) is none }
    }
  }

  // Egyptian's full and half blanks are letters, and aren't default ignorable.
  for blank in "\u{13441}\u{13442}".chars {
    for text in ["{blank}", "{blank}{blank}"] { expect Name.of(text) is none }
  }
}
