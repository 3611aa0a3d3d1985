test "cleaning drops the case of A to Z, and spaces and tabs at either end" {
  expect clean(" \t AZ-az \t") == "az-az"
  expect clean(each("", " ", "\t \t")) == ""
}

test "cleaning forgives nothing else" {
  // The last has the characters on either side of A to Z, and of a to z.
  value = each("a  b", "a\tb", "007", "É", "\na\r\n", "\u{c}a\u{b}", "\u{a0}a\u{a0}", "@[`\{")
  expect clean(value) == value
}

const typed: List<Text> = ["Ab ", "x", "ab", " X"]

test "a form goes back to its first spelling" {
  mine = Comparison.loose.spellings(typed)
  expect mine.forms() == ["ab", "x", "ab", "x"]
  expect mine.as_given(["x", "ab"]) == ["x", "Ab "]
}

test "a pair goes back to the spelling of one row, and not of each half" {
  rows: List<Pair> = [("A", "x"), ("a ", "Y"), ("a", "y")]
  expect Comparison.loose.pair_spellings(rows).as_given([("a", "y")]) == [("a ", "Y")]
}

test "in an exact comparison, each value is its own form" {
  mine = Comparison.exact.spellings(typed)
  expect mine.forms() == typed and mine.as_given(["ab", " X"]) == ["ab", " X"]
}
