test "a name is set apart just when its first letter is written from right to left" {
  name = each("מכבי FC", "6 أكتوبر", "(ב)", "\u{3164}מכבי", "\u{1e900}")
  expect of_name(name) == "\u{2067}{name}\u{2069}"

  other = each("Oak", "FC מכבי", "٢٣ Oak", "1860", "⚽")
  expect of_name(other) == other
}

test "a name that's wrapped is set apart on each of its lines" {
  var lines: List<Text> = ["v \u{2067}a\u{2069} \u{2067}b", "c", "d\u{2069} 1–0", "e"]
  carry_over(edit lines)
  expect lines
    == ["v \u{2067}a\u{2069} \u{2067}b\u{2069}", "\u{2067}c\u{2069}", "\u{2067}d\u{2069} 1–0", "e"]
}
