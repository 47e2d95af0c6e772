// The term that TokenIndex's claim uses.
part of patterns

spec fn is_filed(positions: Map<Text, List<Size>>, name: Str, at: Int) -> Bool {
  positions.get(name) is some(list) and any position in list { position == at }
}
