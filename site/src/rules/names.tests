test "a name has 1 to 40 characters, apart from extra spaces" {
  expect read(" Ana \t de\u{a0} Souza ") == "Ana de Souza" and read("李") == "李"
  expect read(each("", "  ", "\u{a0}", "\u{200b} \u{200b}")) fails Refusal.blank
  expect read("  {"e\u{301}".repeat(40)}  ") == "é".repeat(40)
  expect read("é".repeat(41)) fails Refusal.too_long
}

test "names that differ only in case or extra spaces have one key" {
  expect key(" CY ") == key("Cy") and key("ÉLODIE  Roy") == key("e\u{301}lodie roy")
  expect key("Jo Ann") != key("JoAnn") and key("René") != key("Rene")
}

test "a name that's been read reads the same again, and keeps its key" (typed: Text) {
  name = read(typed) catch _ { return }
  expect read(name) == name and key(name) == key(typed)
}
