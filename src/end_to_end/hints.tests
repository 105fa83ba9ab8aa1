// What --hint prints.
import server/scenarios { CommandResult, read_file, run_command }
import ../main { page_from, with_tool }
import ./reading { height_of, words_on }
import ./samples { big_league, circle }

// What's written from "Hint:" to the fold, or to the foot of the page.
fn hint_on(page_text: Str) -> Text {
  words = words_on(page_text.cut_text("Fold here").0)
  start = words.find_where(word => word.starts_with("Hint:")) else panic("the puzzle has no hint")
  words[start..].join(" ")
}

test "--hint prints a step under the puzzle" with scenarios {
  (arguments, sentences) = each(
    ("--seed 11", "Ashby drew no games. So they didn’t draw with Barton or Calder."),
    ("--seed 3 --show puzzle", "Arden won no games. So they didn’t beat Barton."),
    (
      "--teams 5 --seed 6 --show puzzle",
      "Ashby won no games. So they didn’t beat Brill or Dunton.",
    ),
    ("--teams 3 --played 0 --seed 2", "none this time."),
    ("--teams 3 --played 0 --seed 2 --show puzzle", "none this time."),
  )
  with_tool(() => {
    expect run_command("{arguments} --hint -o page.svg") == CommandResult {}
    expect read_file("page.svg").map(page_text => hint_on(page_text)) == "Hint: {sentences}"
  })
}

test "a hint for our own results may start from those that are given" with scenarios {
  with_tool(() => {
    expect hint_on(page_from(circle, "--seed 9 --hint"))
      == "Hint: Ash drew no games. So they didn’t draw with Oak."

    page_text = page_from(big_league, "--seed 9 --hint --show puzzle")
    expect hint_on(page_text)
      == "Hint: Café Zürich scored 8 goals in all, lost 2–6 to Marsh Lane A (given) and beat "
        + "Marsh Lane B 4–3 (given). So they scored at most 2 against St Mary&#39;s."
    expect height_of(page_text) <= 1123
  })
}

test "a name that's written from right to left can't turn a hint's score round" with scenarios {
  with_tool(() => {
    page_text = page_from(big_league.replace("Marsh Lane B", "Marsh مصر"), "--seed 9 --hint")
    expect hint_on(page_text).contains("beat Marsh مصر\u{200e} 4–3 (given)")
  })
}

test "--hint changes nothing in a key" with scenarios {
  with_tool(() => {
    expect run_command("--seed 11 --hint --show key -o key.svg") == CommandResult {}
    expect read_file("key.svg") == run_command("--seed 11 --show key").stdout
  })
}
