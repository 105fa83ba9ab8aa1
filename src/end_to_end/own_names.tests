// How the names from a results file are printed.
import unicode
import server/scenarios
import ../main { page_from, with_tool }
import ./reading { words_on }
import ./samples { kings_cup }

test "a name that's written from right to left can't turn a score round" with scenarios {
  with_tool(() => {
    page_text = page_from("הפועל 4-1 مصر\nمصر v Café", "--seed 1")
    expect page_text.contains("→ \u{2067}הפועל\u{2069}\u{200e} 4–1 \u{2067}مصر\u{2069}\u{200e}")
    expect page_text.contains(">\u{2067}הפועל\u{2069}<") and not page_text.contains("Café\u{200e}")
  })
}

test "a word that fits its column is whole in both grids" with scenarios {
  name = each("Mönchengladbach", "پرسپولیس", "საბურთალო", "الزمالك")
  with_tool(() => {
    words = words_on(page_from(kings_cup, "--seed 1"))
    headings = List.filled_by(words.size - 1, at => {
      if words[at] == "v" { "v {words[at + 1]}" } else { words[at] }
    })

    expect headings.count(heading => heading.starts_with("v ") and heading.contains(name)) == 2
  })
}

test "a name that ends in 's gets no second one" with scenarios {
  with_tool(() => {
    words = words_on(page_from(kings_cup, "--seed 1"))
    expect words.has("King&#39;s games") and not words.any(word => word.contains("s’s"))
  })
}

test "every heading gives a name ’s, unless it ends in an apostrophe or in one and s"
    with scenarios {
  stem = each("Elm", "אלון")
  (endings, suffix) = each(
    (["'", "’", "'s"], ""),
    (["’s", "'S", "’S"], ""),
    (["s'", "'s\u{200b}", "'s's"], ""),
    (["s", "S", "'t"], "’s"),
    (["'ss", "'s XI", "' s"], "’s"),
  )
  names = List.filled_by(3, at => "{stem} {at}{endings[at]}")
  with_tool(() => {
    results = "{names[0]} 1-0 {names[1]}\n{names[1]} 2-0 {names[2]}\n{names[2]} 3-1 {names[0]}"
    words = words_on(page_from(results, "--seed 1 --show key"))
      .map(line => unicode.split_where(line, character => character.is_unsafe_to_print()).join(""))
      .map(line => line.replace("&#39;", "'"))
    var headings = List<Text>()
    for at, word in words {
      if word.strip_suffix(".")?.to_int() is not none { headings.push(words[at + 1]) }
    }

    counts = names.map(name => headings.count(heading => heading.starts_with("{name}{suffix} ")))
    expect not counts.has(0)
    expect counts.sum() + headings.count(heading => heading == "The whole league") == headings.size
  })
}
