test "no name can steer a terminal, or pass for more than one word" {
  for number in 0..0x11_0000 {
    c = Char.of(u32(number)) else continue
    if c.is_unsafe_to_print() or c.is_space() { expect Name.of("A{c}") is none }
  }
}
