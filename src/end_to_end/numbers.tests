// A puzzle's number makes the same page again, whole or in halves.
import server/scenarios { CommandResult, read_file, run_command, write_file }
import ../main { page_from, with_tool }
import ./reading { restored_rows, words_on }

test "a puzzle's number makes it again, printed or saved" with scenarios {
  with_tool(() => {
    first = run_command("").stdout
    (_, some(rest)) = first.cut_text(">No. ") else panic("the page has no number")
    seed = rest.cut('<').0
    expect run_command("--seed {seed} --out page.svg") == CommandResult {}
    expect read_file("page.svg") == first
    expect run_command("--seed -1").stdout != first
  })
}

const kings_key: [u8] = embed "kings_key.svg"

test "a key is printed byte for byte as an earlier build printed it" with scenarios {
  with_tool(() => {
    write_file("r.txt", "King's 2-0 Elm\nAsh v Elm\n")
    expect run_command("--results r.txt --seed 1 --show key")
      == CommandResult { stdout: kings_key.utf8_lossy() }
  })
}

test "a page depends on the matches and the number, and not on how they're listed" with scenarios {
  with_tool(() => {
    first = page_from("Oak 2-1 Elm\nElm 0-3 Ash\n", "--seed 5")
    expect page_from("Oak v Ash\r\nAsh 3–0 Elm\r\nElm 1-2 Oak", "--seed 5") == first
    expect restored_rows(page_from("Oak 2-1 Elm\nElm 0-3 Ash\n", "--seed 6"))
      != restored_rows(first)
  })
}

test "the puzzle and its key can be printed apart" with scenarios {
  with_tool(() => {
    for (show, has_puzzle, has_key) in [
      ("both", true, true),
      ("puzzle", true, false),
      ("key", false, true),
    ] {
      page_text = run_command("--seed 5 --show {show}").stdout
      expect page_text.contains(`class="smudge"`) == has_puzzle
      expect page_text.contains("*") == has_key
      expect page_text.contains("The Key") == has_key and page_text.contains("So they") == has_key
    }
  })
}

test "the puzzle and the key that are printed apart are the two halves of the whole page"
    with scenarios {
  arguments = each("--seed 5", "--teams 3 --seed -77", "--teams 5 --played 2 --seed 123456")
  with_tool(() => {
    [whole, puzzle, key] = ["both", "puzzle", "key"].map(show => {
      words_on(run_command("{arguments} --show {show}").stdout)
    }) else panic("there are three pages")

    expect whole == puzzle + ["Fold here to hide the key"] + key
  })
}
