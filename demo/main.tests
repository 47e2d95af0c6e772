test "each control character is printed as its code, and any other character as itself" {
  code = each(0..0x200)
  c = Char.of(u32(code)) else panic("it's a character")
  digits = "0123456789abcdef"
  is_control = code < 32 or 127 <= code < 160
  shown = if is_control {
    `\x` + "{Char(digits[code / 16])}{Char(digits[code % 16])}"
  } else {
    "{c}"
  }

  print_line("{c}é{c}1")
  expect Console.print.calls.map(call => call.args.t) == ["{shown}é{shown}1"]
}
