// Shows that logs.stet changes only a string's plus signs, so that every token keeps its offset.
part of logs

pub spec fn has_spaces_for_plus_signs(spaced: [u8], logged: [u8]) -> Bool {
  spaced.size == logged.size and every at, byte in logged {
    spaced[at] == if byte == '+' { ' ' } else { byte }
  }
}

proof fn only_plus_signs_change(text: [u8]) {
  claim has_spaces_for_plus_signs(text.replace("+", " "), text)

  if text.size > 0 { only_plus_signs_change(text[1..]) }
}
