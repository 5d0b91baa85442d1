test "a matter is the same however it's typed" {
  typed = each("contract:café 7", " Contract : CAFÉ \t 7 ", "contract:cafe\u{301}\u{a0}7\u{200b}")
  expect Matter.read(typed) is some(matter) and "{matter}" == "contract:café 7"
}

test "a matter needs a kind of one word, and a name" {
  expect Matter.read(each("", "acme", "contract:", ":acme", "legal case:1", "a:b\u{1b}")) is none
}

test "two matters with a comma between them aren't taken for one" {
  expect Matter.read("contract:acme, contract:birch") is none
}

test "a phrase reads back as it's printed" (text: Text) {
  if Phrase.read(text) is some(phrase) { expect Phrase.read("{phrase}") == phrase }
}
