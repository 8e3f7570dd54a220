test "spellings that look alike are one code" {
  expect read_code(each("A", "A ", " A", "\tA\r\n", "A\u{a0}", "\u{3000}A")) == "A"
  expect read_code(each("A\u{200b}", "\u{feff}A", "A\u{ad}", "\u{200e} A", "A\u{7}")) == "A"
  expect read_code(each("\u{e9}", "e\u{301}", "e\u{200d}\u{301}")) == "\u{e9}"
  expect read_code(each("a\u{323}\u{302}", "a\u{302}\u{323}", "\u{e2}\u{323}")) == "\u{1ead}"
  expect read_code(each("J m", "J  m", "J\u{a0}m", "J\tm", "J \u{200b} m")) == "J m"
}

test "codes that look different are kept as they're written" {
  code: Str = each("pC", "PC", "e", "\u{e9}", "Jm", "J m", "J1", "J₁", "J¹", "Ꞓq", "Qal?", "γδ")
  expect read_code(code) is some(read) and read == code
}

expect read_code(each("", " ", "\u{a0}", "\u{200b}", "\u{ad}", "\u{1b}", "\u{3164} ")) is none

test "a code is refused only if nothing in it can be seen" (text: Text) {
  expect (read_code(text) is not none) == text.chars.any(is_visible)
}

// Every space, accent and invisible character is in one of these planes.
test "no character makes a code unreadable, or reads differently when it's decomposed" {
  plane = each(0, 1, 14)
  for number in plane * 0x10000..(plane + 1) * 0x10000 {
    char = Char.of(u32(number)) else continue
    text = "{char}e{char}{char}\u{301} {char}"
    expect read_code(text) is some(code) and read_code(unicode.nfd(text)) == code
  }
}
