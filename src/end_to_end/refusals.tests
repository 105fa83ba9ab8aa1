// Runs that make no page. A wrong option exits with 2, and a file that's at fault with 1.
import server/scenarios { read_file, run_command, write_file }
import ../main { expect_refusal, with_tool }
import ../season { fewest_teams, most_teams }
import ./samples { circle }

test "a key isn't printed by itself unless its puzzle's number is given" with scenarios {
  arguments = each("--show key", "--played 5 --show key", "--hint --show key")
  with_tool(() => {
    expect run_command("--show puzzle").stdout.contains("smudge")
    expect_refusal(arguments, 2, "--seed")
  })
}

test "a league that can't be played is refused" with scenarios {
  with_tool(() => {
    for (arguments, message) in [
      ("--teams 2", "must be from 3 to 5"),
      ("--teams 6", "must be from 3 to 5"),
      ("--played 7", "4 teams have only 6 matches"),
      ("--teams 3 --played 4", "3 teams have only 3 matches"),
      ("--played -1", "--played"),
    ] {
      expect_refusal(arguments, 2, message)
    }
  })
}

test "the refusal and the help for --teams give its real limits" with scenarios {
  limits = "from {fewest_teams} to {most_teams}"
  with_tool(() => {
    expect_refusal("--teams {most_teams + 1}", 2, "--teams: must be {limits} (see --help)")
    expect run_command("--help").stdout
      .contains("how many teams there are, {limits} (default: 4)\n")
  })
}

test "options that don't go with --results are refused" with scenarios {
  (arguments, message) = each(
    ("--teams 4", "--teams"),
    ("--teams 3", "--teams"),
    ("--played 3", "--played"),
    ("--show key", "--seed"),
    ("-o ./r.txt", "would replace"),
    ("--seed 1 -o ./r.txt", "would replace"),
  )
  with_tool(() => {
    write_file("r.txt", circle)
    expect_refusal("--results r.txt {arguments}", 2, message)
    expect read_file("r.txt") == circle
  })
}

test "a bad results file makes no page" with scenarios {
  (results, message) = each(
    ("Oak 1-0 Elm\n", "--results: there have to be at least 3 teams"),
    ("# The final\nOak 1-0 Elm\n", "--results: there have to be at least 3 teams"),
    (
      "Ash v Elm\nFir v Oak\nYew v Ash\n\nBox 1-0 Ash\n",
      "line 5: there can't be more than 5 teams",
    ),
    (
      "Oak 1-0 Elm\nWolverhampton Grammar XII 1-1 Oak\n",
      "line 2: a name has at most 24 characters",
    ),
    ("Oak 1-0 Elm\nAsh 21-0 Oak\n", "line 2: a side scores from 0 to 20"),
    ("Oak 1-0 Elm\n\nAsh 2-2 Oak\nElm 3-1 Oak\n", "line 4: these two teams are already"),

    // A name has a second spelling, or can't be seen.
    ("Oak 1-0 Elm\nAsh 2-0 Elm\nAsh 1-1 oak\n", "line 3: two names differ only in case"),
    ("Oak 1-0 Elm\nElm 2-0 Ash\u{200b}\nAsh 3-1 Oak\n", "line 3: two names differ only"),
    ("St Mary's 1-0 Elm\nElm 2-0 Ash\nAsh 3-1 St. Mary’s\n", "line 3: two names differ only"),
    ("Oak 1-0 Elm\nElm 2-0 \u{200b}\n", "line 2: a name has to have something visible"),

    // A match could be taken for a comment, or a comment for a name.
    ("Ash 1-1 Elm\n#1 Club 3-0 Oak\nOak 1-0 Ash\n", "line 2: a name can't start with #"),
    ("Ash 1-1 Elm\nOak 0-3 #1 Club\nOak 1-0 Ash\n", "line 2: a name can't start with #"),
    ("Oak 1-0 Elm\nElm 2-0 Ash\nAsh 1-1 Oak # replay\n", "line 3: a name can't have # as a word"),
    (
      "# Week 1\u{2028}Ash 3-1 Elm\r\nOak 1-0 Elm\n\u{feff}Elm 2-0 Ash\n",
      "line 4: these two teams are already",
    ),
  )
  arguments = each("", "--seed 1", "-o page.svg")
  with_tool(() => {
    write_file("r.txt", results)
    expect_refusal("--results r.txt {arguments}", 1, message)
    expect read_file("page.svg") is none
  })
}

test "a results file that can't be read makes no page" with scenarios {
  arguments = each("", "-o page.svg")
  with_tool(() => {
    expect_refusal("--results r.txt {arguments}", 1, "no such file")
    expect read_file("page.svg") is none
  })
}

test "a page that can't be saved is reported" with scenarios {
  arguments = each("--out missing/page.svg", "--seed 1 -o missing/page.svg")
  with_tool(() => expect_refusal(arguments, 1, "no such file or folder"))
}
