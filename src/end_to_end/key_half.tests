// The key's half of a page, and its table.
import server/scenarios { run_command }
import ../main { with_tool }
import ./reading { height_of, restored_rows, words_on }

test "a key shows its table, so a forgotten --played can be seen" with scenarios {
  with_tool(() => {
    expect restored_rows(run_command("--seed 12 --played 5 --show key").stdout) == [
      "Alder Town 3* 1* 1* 1* 7 6 4*",
      "Barton Swifts 2 0 2* 0 4 4* 2*",
      "Cowley Old Boys 2* 2* 0* 0* 3 0 6*",
      "Dunton Rovers 3* 0* 1* 2* 0 4* 1",
    ]
    expect restored_rows(run_command("--seed 12 --show key").stdout) == [
      "Alder Town 3* 1* 2* 0* 4* 3 5",
      "Barton Swifts 2* 0* 1 1* 1 3 1*",
      "Cowley Old Boys 2* 0* 1* 1* 1 2 1*",
      "Dunton Rovers 3* 2* 0 1* 4* 2 6*",
    ]
  })
}

test "a whole page has the restored table below the fold, and only there" with scenarios {
  with_tool(() => {
    page_text = run_command("--seed 12 --teams 3").stdout
    (above, some(below)) = page_text.cut_text("Fold here") else panic("the page has no fold")
    expect restored_rows(below) == [
      "Acorn Town 1* 1* 0 0* 2* 1 3*",
      "Barton Swifts 1* 0 1* 0* 2 2 1*",
      "Croft Old Boys 2* 0* 1* 1* 3* 4 1*",
    ]
    expect words_on(above).filter(word => word[0].is_digit()) == ["0", "1", "0", "2", "2", "4"]
  })
}

test "a table is restored before the first match and after the last" with scenarios {
  set_time_limit(120s)
  with_tool(() => {
    expect restored_rows(run_command("--seed 7 --teams 3 --played 0 --show key").stdout) == [
      "Acorn Rangers 0* 0* 0* 0* 0* 0 0*",
      "Brook Athletic 0 0* 0* 0* 0* 0 0*",
      "Chart Swifts 0* 0* 0* 0* 0* 0 0",
    ]
    finished = restored_rows(run_command("--seed 3 --teams 5 --played 10 --show key").stdout)
    expect finished[2] == "Cowley Athletic 4* 3 1* 0* 6 1 10*"
  })
}

test "the table adds at most 40 pixels to a key" with scenarios {
  (arguments, height_without_table) = each(
    ("--seed 12 --teams 3", 548),
    ("--seed 12 --played 5", 773),
    ("--seed 12 --teams 5 --played 4", 1171),
  )
  with_tool(() => {
    expect height_of(run_command("{arguments} --show key").stdout) <= height_without_table + 40
  })
}
