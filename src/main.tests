// These tests run the real main on a simulated machine.
import unicode
import server/scenarios { CommandResult, read_file, run_command, write_file }

fn with_tool(scene: fn()) { scenarios.run(main, autostart: false, scene) }

fn expect_refusal(arguments: Str, exit_code: Int, message: Str) {
  result = run_command(arguments)
  expect result.exit_code == exit_code and result.stdout == "" and result.stderr.contains(message)
}

test "a puzzle's number makes it again, printed or saved" with scenarios {
  with_tool(() => {
    first = run_command("").stdout
    (_, some(rest)) = first.cut_text(">No. ") else panic("the page has no number")
    seed = rest.cut('<').0
    expect run_command("--seed {seed} --out page.svg") == CommandResult {}
    expect read_file("page.svg") == first
    expect run_command("--seed -1").stdout != first
  })
}

test "the puzzle and its key can be printed apart" with scenarios {
  with_tool(() => {
    for (show, has_puzzle, has_key) in [
      ("both", true, true),
      ("puzzle", true, false),
      ("key", false, true),
    ] {
      page_text = run_command("--seed 5 --show {show}").stdout
      expect page_text.contains(`class="smudge"`) == has_puzzle
      expect page_text.contains("*") == has_key
      expect page_text.contains("The Key") == has_key and page_text.contains("So they") == has_key
    }
  })
}

// The words on a page, in the order that they were drawn.
fn words_on(page_text: Str) -> List<Text> {
  page_text.lines().filter_map(line => line.strip_suffix("</text>")?.cut('>').1.map(s => copy s))
}

test "the puzzle and the key that are printed apart are the two halves of the whole page"
    with scenarios {
  arguments = each("--seed 5", "--teams 3 --seed -77", "--teams 5 --played 2 --seed 123456")
  with_tool(() => {
    [whole, puzzle, key] = ["both", "puzzle", "key"].map(show => {
      words_on(run_command("{arguments} --show {show}").stdout)
    }) else panic("there are three pages")

    expect whole == puzzle + ["Fold here to hide the key"] + key
  })
}

fn height_of(page_text: Str) -> Int {
  (_, some(rest)) = page_text.cut_text(`height="`) else panic("the page has no height")
  rest.cut('"').0.to_int() else panic("a height is a whole number")
}

test "a puzzle by itself fits a sheet of A4" with scenarios {
  teams = each(3..=5)
  with_tool(() => {
    page_text = run_command("--seed 5 --teams {teams} --played 2 --show puzzle").stdout
    expect page_text.contains(`viewBox="0 0 794 `) and height_of(page_text) <= 1123
  })
}

// The rows of the key's table, each as a club and its seven entries.
fn restored_rows(page_text: Str) -> List<Text> {
  words = words_on(page_text)
  start = words.find_last_where(word => word == "Pts") else panic("the page has no table")
  end = words.find("* smudged in the puzzle") else panic("the table has no note")
  words[start + 1..end].chunks(8).map(row => row.join(" "))
}

test "a key shows its table, so a forgotten --played can be seen" with scenarios {
  with_tool(() => {
    expect restored_rows(run_command("--seed 12 --played 5 --show key").stdout) == [
      "Alder Town 3* 1* 1* 1* 7 6 4*",
      "Barton Swifts 2 0 2* 0 4 4* 2*",
      "Cowley Old Boys 2* 2* 0* 0* 3 0 6*",
      "Dunton Rovers 3* 0* 1* 2* 0 4* 1",
    ]
    expect restored_rows(run_command("--seed 12 --show key").stdout) == [
      "Alder Town 3* 1* 2* 0* 4* 3 5",
      "Barton Swifts 2* 0* 1 1* 1 3 1*",
      "Cowley Old Boys 2* 0* 1* 1* 1 2 1*",
      "Dunton Rovers 3* 2* 0 1* 4* 2 6*",
    ]
  })
}

test "a puzzle by itself has no number but those that can be read" with scenarios {
  with_tool(() => {
    page_text = run_command("--seed 12 --played 5 --show puzzle").stdout
    expect words_on(page_text).filter(word => word[0].is_digit()).join(" ") == "7 6 2 0 0 4 3 0 0 1"
    expect smudges_on(page_text).size == 18 and height_of(page_text) == 657
  })
}

test "a whole page has the restored table below the fold, and only there" with scenarios {
  with_tool(() => {
    page_text = run_command("--seed 12 --teams 3").stdout
    (above, some(below)) = page_text.cut_text("Fold here") else panic("the page has no fold")
    expect restored_rows(below) == [
      "Acorn Town 1* 1* 0 0* 2* 1 3*",
      "Barton Swifts 1* 0 1* 0* 2 2 1*",
      "Croft Old Boys 2* 0* 1* 1* 3* 4 1*",
    ]
    expect words_on(above).filter(word => word[0].is_digit()) == ["0", "1", "0", "2", "2", "4"]
  })
}

test "a table is restored before the first match and after the last" with scenarios {
  set_time_limit(120s)
  with_tool(() => {
    expect restored_rows(run_command("--seed 7 --teams 3 --played 0 --show key").stdout) == [
      "Acorn Rangers 0* 0* 0* 0* 0* 0 0*",
      "Brook Athletic 0 0* 0* 0* 0* 0 0*",
      "Chart Swifts 0* 0* 0* 0* 0* 0 0",
    ]
    finished = restored_rows(run_command("--seed 3 --teams 5 --played 10 --show key").stdout)
    expect finished[2] == "Cowley Athletic 4* 3 1* 0* 6 1 10*"
  })
}

test "the table adds at most 40 pixels to a key" with scenarios {
  (arguments, height_without_table) = each(
    ("--seed 12 --teams 3", 548),
    ("--seed 12 --played 5", 773),
    ("--seed 12 --teams 5 --played 4", 1171),
  )
  with_tool(() => {
    expect height_of(run_command("{arguments} --show key").stdout) <= height_without_table + 40
  })
}

// The smudges on a page, in the order that they were drawn, without where they stand.
fn smudges_on(page_text: Str) -> List<Text> {
  page_text.lines()
    .filter_map(line => line.strip_prefix(`<g class="smudge"`)?.cut(')').1.map(s => copy s))
}

test "a smudge's shape depends on the puzzle's number, and not on the results" with scenarios {
  played = each(0..6)
  with_tool(() => {
    finished = smudges_on(run_command("--seed 5 --played 6").stdout)
    unfinished = smudges_on(run_command("--seed 5 --played {played}").stdout)
    shared_count = min(finished.size, unfinished.size)
    expect shared_count >= 14 and unfinished[..shared_count] == finished[..shared_count]
  })
}

test "a key isn't printed by itself unless its puzzle's number is given" with scenarios {
  arguments = each("--show key", "--played 5 --show key", "--hint --show key")
  with_tool(() => {
    expect run_command("--show puzzle").stdout.contains("smudge")
    expect_refusal(arguments, 2, "--seed")
  })
}

test "a league that can't be played is refused" with scenarios {
  with_tool(() => {
    for (arguments, message) in [
      ("--teams 2", "must be from 3 to 5"),
      ("--teams 6", "must be from 3 to 5"),
      ("--played 7", "4 teams have only 6 matches"),
      ("--played -1", "--played"),
    ] {
      expect_refusal(arguments, 2, message)
    }
  })
}

test "a page that can't be saved is reported" with scenarios {
  with_tool(() => expect_refusal("--out missing/page.svg", 1, "no such file or folder"))
}

const autumn_cup = """
  # Autumn cup
  Red Lion 4-4 Dog & Duck
  the Crown 2–0 Red Lion

  Red  Lion 3-0 Under 18s
  Dog & Duck 0-0 Under 18s
  Under 18s 0-1 the Crown

  """

const circle = "Oak 1-0 Elm\nElm 1-0 Ash\nAsh 1-0 Oak\n"

fn page_from(results: Str, arguments: Str) -> Text {
  write_file("r.txt", results)
  expect run_command("--results r.txt {arguments} -o page.svg") == CommandResult {}
  read_file("page.svg") else panic("no page was saved")
}

fn whole_rows(page_text: Str) -> List<Text> {
  restored_rows(page_text).map(row => row.replace("*", ""))
}

test "our own results make a puzzle, with none given if the table is enough" with scenarios {
  with_tool(() => {
    page_text = page_from(autumn_cup, "--seed 1")
    expect whole_rows(page_text) == [
      "Dog &amp; Duck 2 0 2 0 4 4 2",
      "Red Lion 3 1 1 1 7 6 4",
      "the Crown 2 2 0 0 3 0 6",
      "Under 18s 3 0 1 2 0 4 1",
    ]
    expect not page_text.contains("given") and page_text.count("→") == 6

    key = page_from("Oak 2-1 Elm\nAsh v Oak\n", "--seed 3 --show key")
    expect whole_rows(key) == ["Ash 0 0 0 0 0 0 0", "Elm 1 0 0 1 1 2 0", "Oak 1 1 0 0 2 1 3"]
    expect not key.contains("given") and not key.contains("The results")
  })
}

test "a given result is in the puzzle's grid, and is marked in the key" with scenarios {
  with_tool(() => {
    page_text = page_from(circle, "--seed 2")
    expect whole_rows(page_text) == ["Ash", "Elm", "Oak"].map(name => "{name} 2 1 0 1 1 1 3")

    (above, some(below)) = page_text.cut_text("Fold here") else panic("the page has no fold")
    [score] = words_on(above).filter(word => word.contains(" – ")) else panic("one is given")
    expect above.contains("One result is given")
    expect words_on(below).filter(word => word.contains(" – ") and word.contains("given"))
      == ["{score} (given)"]
    expect words_on(below).join(" ").contains("(given). So") and below.count("→") == 2
  })
}

const big_league = """
  Wolverhampton Grammar XI 20-0 Café Zürich
  Wolverhampton Grammar XI 3-3 Marsh Lane A
  Wolverhampton Grammar XI 5-2 Marsh Lane B
  Wolverhampton Grammar XI 1-4 St Mary's
  Café Zürich 2-6 Marsh Lane A
  Café Zürich 4-3 Marsh Lane B
  Café Zürich 2-2 St Mary's
  Marsh Lane A 7-1 Marsh Lane B
  Marsh Lane A 2-3 St Mary's
  Marsh Lane B 5-4 St Mary's

  """

test "five teams with long names and high scores make a puzzle that fits A4" with scenarios {
  with_tool(() => {
    page_text = page_from(big_league, "--seed 4")
    expect whole_rows(page_text)[0] == "Café Zürich 4 1 1 2 8 31 4"
    expect page_text.contains("results are given")
    expect height_of(page_from(big_league, "--seed 4 --show puzzle")) <= 1123
  })
}

test "a name that's written from right to left can't turn a score round" with scenarios {
  with_tool(() => {
    page_text = page_from("הפועל 4-1 مصر\nمصر v Café", "--seed 1")
    expect page_text.contains("→ \u{2067}הפועל\u{2069}\u{200e} 4–1 \u{2067}مصر\u{2069}\u{200e}")
    expect page_text.contains(">\u{2067}הפועל\u{2069}<") and not page_text.contains("Café\u{200e}")
  })
}

const kings_cup = "King's 1-0 Mönchengladbach\nپرسپولیس 2-1 საბურთალო\nKing's 0-0 الزمالك\n"

test "a name that ends in 's gets no second one" with scenarios {
  with_tool(() => {
    words = words_on(page_from(kings_cup, "--seed 1"))
    expect words.has("King&#39;s games") and not words.any(word => word.contains("s’s"))
  })
}

test "a word that fits its column is whole in both grids" with scenarios {
  name = each("Mönchengladbach", "پرسپولیس", "საბურთალო", "الزمالك")
  with_tool(() => {
    words = words_on(page_from(kings_cup, "--seed 1"))
    headings = List.filled_by(words.size - 1, at => {
      if words[at] == "v" { "v {words[at + 1]}" } else { words[at] }
    })

    expect headings.count(heading => heading.starts_with("v ") and heading.contains(name)) == 2
  })
}

test "every heading gives a name ’s, unless it ends in an apostrophe or in one and s"
    with scenarios {
  stem = each("Elm", "אלון")
  (endings, suffix) = each(
    (["'", "’", "'s"], ""),
    (["’s", "'S", "’S"], ""),
    (["s'", "'s\u{200b}", "'s's"], ""),
    (["s", "S", "'t"], "’s"),
    (["'ss", "'s XI", "' s"], "’s"),
  )
  names = List.filled_by(3, at => "{stem} {at}{endings[at]}")
  with_tool(() => {
    results = "{names[0]} 1-0 {names[1]}\n{names[1]} 2-0 {names[2]}\n{names[2]} 3-1 {names[0]}"
    words = words_on(page_from(results, "--seed 1 --show key"))
      .map(line => unicode.split_where(line, character => character.is_unsafe_to_print()).join(""))
      .map(line => line.replace("&#39;", "'"))
    var headings = List<Text>()
    for at, word in words {
      if word.strip_suffix(".")?.to_int() is not none { headings.push(words[at + 1]) }
    }

    counts = names.map(name => headings.count(heading => heading.starts_with("{name}{suffix} ")))
    expect not counts.has(0)
    expect counts.sum() + headings.count(heading => heading == "The whole league") == headings.size
  })
}

test "a page depends on the matches and the number, and not on how they're listed" with scenarios {
  with_tool(() => {
    first = page_from("Oak 2-1 Elm\nElm 0-3 Ash\n", "--seed 5")
    expect page_from("Oak v Ash\r\nAsh 3–0 Elm\r\nElm 1-2 Oak", "--seed 5") == first
    expect restored_rows(page_from("Oak 2-1 Elm\nElm 0-3 Ash\n", "--seed 6"))
      != restored_rows(first)
  })
}

test "a bad results file makes no page" with scenarios {
  (results, message) = each(
    ("Oak 1-0 Elm\n", "--results: there have to be at least 3 teams"),
    ("Oak 1-0 Elm\nAsh 21-0 Oak\n", "line 2: a side scores from 0 to 20"),
    ("Oak 1-0 Elm\n\nAsh 2-2 Oak\nElm 3-1 Oak\n", "line 4: these two teams are already"),

    // A name has a second spelling, or can't be seen.
    ("Oak 1-0 Elm\nAsh 2-0 Elm\nAsh 1-1 oak\n", "line 3: two names differ only in case"),
    ("Oak 1-0 Elm\nElm 2-0 Ash\u{200b}\nAsh 3-1 Oak\n", "line 3: two names differ only"),
    ("St Mary's 1-0 Elm\nElm 2-0 Ash\nAsh 3-1 St. Mary’s\n", "line 3: two names differ only"),
    ("Oak 1-0 Elm\nElm 2-0 \u{200b}\n", "line 2: a name has to have something visible"),

    // A match could be taken for a comment, or a comment for a name.
    ("Ash 1-1 Elm\n#1 Club 3-0 Oak\nOak 1-0 Ash\n", "line 2: a name can't start with #"),
    ("Ash 1-1 Elm\nOak 0-3 #1 Club\nOak 1-0 Ash\n", "line 2: a name can't start with #"),
    ("Oak 1-0 Elm\nElm 2-0 Ash\nAsh 1-1 Oak # replay\n", "line 3: a name can't have # as a word"),
    (
      "# Week 1\u{2028}Ash 3-1 Elm\r\nOak 1-0 Elm\n\u{feff}Elm 2-0 Ash\n",
      "line 4: these two teams are already",
    ),
  )
  arguments = each("", "--seed 1", "-o page.svg")
  with_tool(() => {
    write_file("r.txt", results)
    expect_refusal("--results r.txt {arguments}", 1, message)
    expect read_file("page.svg") is none
  })
}

test "a results file that can't be read makes no page" with scenarios {
  arguments = each("", "-o page.svg")
  with_tool(() => {
    expect_refusal("--results r.txt {arguments}", 1, "no such file")
    expect read_file("page.svg") is none
  })
}

test "two files can be joined, though each starts with a byte-order mark" with scenarios {
  with_tool(() => {
    expect page_from("\u{feff}Oak 1-0 Elm\nElm 2-0 Ash\n\u{feff}Ash 3-1 Oak\n", "--seed 1")
      == page_from("Oak 1-0 Elm\nElm 2-0 Ash\nAsh 3-1 Oak\n", "--seed 1")
  })
}

test "a comment ends with its line, and a name may have a # in a later word" with scenarios {
  with_tool(() => {
    commented = "\u{feff}#March\nOak 1-0 Elm\n# Oak 9-9 Elm\nElm 2-0 Team #1\n"
      + "\u{feff}# April, the last round\rTeam #1 3-1 Oak\n"
    expect page_from(commented, "--seed 1")
      == page_from("Oak 1-0 Elm\nElm 2-0 Team #1\nTeam #1 3-1 Oak\n", "--seed 1")
  })
}

test "options that don't go with --results are refused" with scenarios {
  (arguments, message) = each(
    ("--teams 4", "--teams"),
    ("--teams 3", "--teams"),
    ("--played 3", "--played"),
    ("--show key", "--seed"),
    ("-o ./r.txt", "would replace"),
  )
  with_tool(() => {
    write_file("r.txt", circle)
    expect_refusal("--results r.txt {arguments}", 2, message)
    expect read_file("r.txt") == circle
  })
}

// What's written from "Hint:" to the fold, or to the foot of the page.
fn hint_on(page_text: Str) -> Text {
  words = words_on(page_text.cut_text("Fold here").0)
  start = words.find_where(word => word.starts_with("Hint:")) else panic("the puzzle has no hint")
  words[start..].join(" ")
}

test "--hint prints a step under the puzzle" with scenarios {
  (arguments, sentences) = each(
    ("--seed 11", "Ashby drew no games. So they didn’t draw with Barton or Calder."),
    ("--seed 3 --show puzzle", "Arden won no games. So they didn’t beat Barton."),
    (
      "--teams 5 --seed 6 --show puzzle",
      "Ashby won no games. So they didn’t beat Brill or Dunton.",
    ),
    ("--teams 3 --played 0 --seed 2", "none this time."),
  )
  with_tool(() => {
    expect run_command("{arguments} --hint -o page.svg") == CommandResult {}
    expect read_file("page.svg").map(page_text => hint_on(page_text)) == "Hint: {sentences}"
  })
}

test "a hint for our own results may start from those that are given" with scenarios {
  with_tool(() => {
    expect hint_on(page_from(circle, "--seed 9 --hint"))
      == "Hint: Ash drew no games. So they didn’t draw with Oak."

    page_text = page_from(big_league, "--seed 9 --hint --show puzzle")
    expect hint_on(page_text)
      == "Hint: Café Zürich scored 8 goals in all, lost 2–6 to Marsh Lane A (given) and beat "
        + "Marsh Lane B 4–3 (given). So they scored at most 2 against St Mary&#39;s."
    expect height_of(page_text) <= 1123
  })
}

test "a name that's written from right to left can't turn a hint's score round" with scenarios {
  with_tool(() => {
    page_text = page_from(big_league.replace("Marsh Lane B", "Marsh مصر"), "--seed 9 --hint")
    expect hint_on(page_text).contains("beat Marsh مصر\u{200e} 4–3 (given)")
  })
}

test "--hint changes nothing in a key" with scenarios {
  with_tool(() => {
    expect run_command("--seed 11 --hint --show key -o key.svg") == CommandResult {}
    expect read_file("key.svg") == run_command("--seed 11 --show key").stdout
  })
}
