// Puzzles that are made from a results file.
import server/scenarios
import ../main { page_from, with_tool }
import ./reading { height_of, restored_rows, words_on }
import ./samples { autumn_cup, big_league, circle }

fn whole_rows(page_text: Str) -> List<Text> {
  restored_rows(page_text).map(row => row.replace("*", ""))
}

test "our own results make a puzzle, with none given if the table is enough" with scenarios {
  with_tool(() => {
    page_text = page_from(autumn_cup, "--seed 1")
    expect whole_rows(page_text) == [
      "Dog &amp; Duck 2 0 2 0 4 4 2",
      "Red Lion 3 1 1 1 7 6 4",
      "the Crown 2 2 0 0 3 0 6",
      "Under 18s 3 0 1 2 0 4 1",
    ]
    expect not page_text.contains("given") and page_text.count("→") == 6

    key = page_from("Oak 2-1 Elm\nAsh v Oak\n", "--seed 3 --show key")
    expect whole_rows(key) == ["Ash 0 0 0 0 0 0 0", "Elm 1 0 0 1 1 2 0", "Oak 1 1 0 0 2 1 3"]
    expect not key.contains("given") and not key.contains("The results")
  })
}

test "a given result is in the puzzle's grid, and is marked in the key" with scenarios {
  with_tool(() => {
    page_text = page_from(circle, "--seed 2")
    expect whole_rows(page_text) == ["Ash", "Elm", "Oak"].map(name => "{name} 2 1 0 1 1 1 3")

    (above, some(below)) = page_text.cut_text("Fold here") else panic("the page has no fold")
    [score] = words_on(above).filter(word => word.contains(" – ")) else panic("one is given")
    expect above.contains("One result is given")
    expect words_on(below).filter(word => word.contains(" – ") and word.contains("given"))
      == ["{score} (given)"]
    expect words_on(below).join(" ").contains("(given). So") and below.count("→") == 2
  })
}

test "five teams with long names and high scores make a puzzle that fits A4" with scenarios {
  with_tool(() => {
    page_text = page_from(big_league, "--seed 4")
    expect whole_rows(page_text)[0] == "Café Zürich 4 1 1 2 8 31 4"
    expect page_text.contains("results are given")
    expect height_of(page_from(big_league, "--seed 4 --show puzzle")) <= 1123
  })
}

test "two files can be joined, though each starts with a byte-order mark" with scenarios {
  with_tool(() => {
    expect page_from("\u{feff}Oak 1-0 Elm\nElm 2-0 Ash\n\u{feff}Ash 3-1 Oak\n", "--seed 1")
      == page_from("Oak 1-0 Elm\nElm 2-0 Ash\nAsh 3-1 Oak\n", "--seed 1")
  })
}

test "a comment ends with its line, and a name may have a # in a later word" with scenarios {
  with_tool(() => {
    commented = "\u{feff}#March\nOak 1-0 Elm\n# Oak 9-9 Elm\nElm 2-0 Team #1\n"
      + "\u{feff}# April, the last round\rTeam #1 3-1 Oak\n"
    expect page_from(commented, "--seed 1")
      == page_from("Oak 1-0 Elm\nElm 2-0 Team #1\nTeam #1 3-1 Oak\n", "--seed 1")
  })
}
