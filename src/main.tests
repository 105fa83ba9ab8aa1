// These tests run the real main on a simulated machine.
import server/scenarios { CommandResult, read_file, run_command }

fn with_tool(scene: fn()) { scenarios.run(main, autostart: false, scene) }

test "a puzzle's number makes it again, printed or saved" with scenarios {
  with_tool(() => {
    first = run_command("").stdout
    (_, some(rest)) = first.cut_text(">No. ") else panic("the page has no number")
    seed = rest.cut('<').0
    expect run_command("--seed {seed} --out page.svg") == CommandResult {}
    expect read_file("page.svg") == first
    expect run_command("--seed -1").stdout != first
  })
}

test "the puzzle and its key can be printed apart" with scenarios {
  with_tool(() => {
    for (show, has_puzzle, has_key) in [
      ("both", true, true),
      ("puzzle", true, false),
      ("key", false, true),
    ] {
      page_text = run_command("--seed 5 --show {show}").stdout
      expect page_text.contains(`class="smudge"`) == has_puzzle
      expect page_text.contains("*") == has_key
      expect page_text.contains("The Key") == has_key and page_text.contains("So they") == has_key
    }
  })
}

// The words on a page, in the order that they were drawn.
fn words_on(page_text: Str) -> List<Text> {
  page_text.lines().filter_map(line => line.strip_suffix("</text>")?.cut('>').1.map(s => copy s))
}

test "the puzzle and the key that are printed apart are the two halves of the whole page"
    with scenarios {
  arguments = each("--seed 5", "--teams 3 --seed -77", "--teams 5 --played 2 --seed 123456")
  with_tool(() => {
    [whole, puzzle, key] = ["both", "puzzle", "key"].map(show => {
      words_on(run_command("{arguments} --show {show}").stdout)
    }) else panic("there are three pages")

    expect whole == puzzle + ["Fold here to hide the key"] + key
  })
}

fn height_of(page_text: Str) -> Int {
  (_, some(rest)) = page_text.cut_text(`height="`) else panic("the page has no height")
  rest.cut('"').0.to_int() else panic("a height is a whole number")
}

test "a puzzle by itself fits a sheet of A4" with scenarios {
  teams = each(3..=5)
  with_tool(() => {
    page_text = run_command("--seed 5 --teams {teams} --played 2 --show puzzle").stdout
    expect page_text.contains(`viewBox="0 0 794 `) and height_of(page_text) <= 1123
  })
}

// The rows of the key's table, each as a club and its seven entries.
fn restored_rows(page_text: Str) -> List<Text> {
  words = words_on(page_text)
  start = words.find_last_where(word => word == "Pts") else panic("the page has no table")
  end = words.find("* smudged in the puzzle") else panic("the table has no note")
  words[start + 1..end].chunks(8).map(row => row.join(" "))
}

test "a key shows its table, so a forgotten --played can be seen" with scenarios {
  with_tool(() => {
    expect restored_rows(run_command("--seed 12 --played 5 --show key").stdout) == [
      "Alder Town 3* 1* 1* 1* 7 6 4*",
      "Barton Swifts 2 0 2* 0 4 4* 2*",
      "Cowley Old Boys 2* 2* 0* 0* 3 0 6*",
      "Dunton Rovers 3* 0* 1* 2* 0 4* 1",
    ]
    expect restored_rows(run_command("--seed 12 --show key").stdout) == [
      "Alder Town 3* 1* 2* 0* 4* 3 5",
      "Barton Swifts 2* 0* 1 1* 1 3 1*",
      "Cowley Old Boys 2* 0* 1* 1* 1 2 1*",
      "Dunton Rovers 3* 2* 0 1* 4* 2 6*",
    ]
  })
}

test "a puzzle by itself has no number but those that can be read" with scenarios {
  with_tool(() => {
    page_text = run_command("--seed 12 --played 5 --show puzzle").stdout
    expect words_on(page_text).filter(word => word[0].is_digit()).join(" ") == "7 6 2 0 0 4 3 0 0 1"
    expect smudges_on(page_text).size == 18 and height_of(page_text) == 657
  })
}

test "a whole page has the restored table below the fold, and only there" with scenarios {
  with_tool(() => {
    page_text = run_command("--seed 12 --teams 3").stdout
    (above, some(below)) = page_text.cut_text("Fold here") else panic("the page has no fold")
    expect restored_rows(below) == [
      "Acorn Town 1* 1* 0 0* 2* 1 3*",
      "Barton Swifts 1* 0 1* 0* 2 2 1*",
      "Croft Old Boys 2* 0* 1* 1* 3* 4 1*",
    ]
    expect words_on(above).filter(word => word[0].is_digit()) == ["0", "1", "0", "2", "2", "4"]
  })
}

test "a table is restored before the first match and after the last" with scenarios {
  set_time_limit(120s)
  with_tool(() => {
    expect restored_rows(run_command("--seed 7 --teams 3 --played 0 --show key").stdout) == [
      "Acorn Rangers 0* 0* 0* 0* 0* 0 0*",
      "Brook Athletic 0 0* 0* 0* 0* 0 0*",
      "Chart Swifts 0* 0* 0* 0* 0* 0 0",
    ]
    finished = restored_rows(run_command("--seed 3 --teams 5 --played 10 --show key").stdout)
    expect finished[2] == "Cowley Athletic 4* 3 1* 0* 6 1 10*"
  })
}

test "the table adds at most 40 pixels to a key" with scenarios {
  (arguments, height_without_table) = each(
    ("--seed 12 --teams 3", 548),
    ("--seed 12 --played 5", 773),
    ("--seed 12 --teams 5 --played 4", 1171),
  )
  with_tool(() => {
    expect height_of(run_command("{arguments} --show key").stdout) <= height_without_table + 40
  })
}

// The smudges on a page, in the order that they were drawn, without where they stand.
fn smudges_on(page_text: Str) -> List<Text> {
  page_text.lines()
    .filter_map(line => line.strip_prefix(`<g class="smudge"`)?.cut(')').1.map(s => copy s))
}

test "a smudge's shape depends on the puzzle's number, and not on the results" with scenarios {
  played = each(0..6)
  with_tool(() => {
    finished = smudges_on(run_command("--seed 5 --played 6").stdout)
    unfinished = smudges_on(run_command("--seed 5 --played {played}").stdout)
    shared_count = min(finished.size, unfinished.size)
    expect shared_count >= 14 and unfinished[..shared_count] == finished[..shared_count]
  })
}

test "a key isn't printed by itself unless its puzzle's number is given" with scenarios {
  arguments = each("--show key", "--played 5 --show key")
  with_tool(() => {
    expect run_command("--show puzzle").stdout.contains("smudge")

    result = run_command(arguments)
    expect result.exit_code == 2 and result.stdout == "" and result.stderr.contains("--seed")
  })
}

test "a league that can't be played is refused" with scenarios {
  with_tool(() => {
    for (arguments, message) in [
      ("--teams 2", "must be from 3 to 5"),
      ("--teams 6", "must be from 3 to 5"),
      ("--played 7", "4 teams have only 6 matches"),
      ("--played -1", "--played"),
    ] {
      result = run_command(arguments)
      expect result.exit_code == 2 and result.stdout == "" and result.stderr.contains(message)
    }
  })
}

test "a page that can't be saved is reported" with scenarios {
  with_tool(() => {
    result = run_command("--out missing/page.svg")
    expect result.exit_code == 1 and result.stderr.contains("no such file or folder")
  })
}
