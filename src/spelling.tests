test "any of the short vowels may be left out" {
  expect spells(each("kataba", "ktb", "katb", "ktaba", "ktba"), "kataba")
  expect spells(each("kitāb", "ktāb"), "kitāb")
}

test "a vowel that's typed has to be the right one, in the right place" {
  expect not spells(each("kutb", "aktb", "katabu", "kaatb"), "kataba")
}

test "long vowels, doubling and consonants can't be left out" {
  expect not spells(each("ktb", "kitab"), "kitāb")
  expect not spells("mdrs", "mudarris")
  expect not spells(each("", "kt", "ktbb"), "kutub")
}

expect skeleton("maktūbun") == "mktūbn".bytes
