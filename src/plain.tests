test "the categories in `is_letter` imply the rest of it" {
  for code in 0..=0x10_ffff {
    c = Char.of(u32(code)) else continue
    if unicode.category(c).label.starts_with("L") {
      expect unicode.is_letter(c) and not unicode.is_digit(c)
    }
  }
}
