// What the puzzle's half of a page shows, and what it hides.
import server/scenarios { run_command }
import ../main { with_tool }
import ./reading { height_of, words_on }

// The smudges on a page, in the order that they were drawn, without where they stand.
fn smudges_on(page_text: Str) -> List<Text> {
  page_text.lines()
    .filter_map(line => line.strip_prefix(`<g class="smudge"`)?.cut(')').1.map(s => copy s))
}

test "a puzzle by itself fits a sheet of A4" with scenarios {
  teams = each(3..=5)
  with_tool(() => {
    page_text = run_command("--seed 5 --teams {teams} --played 2 --show puzzle").stdout
    expect page_text.contains(`viewBox="0 0 794 `) and height_of(page_text) <= 1123
  })
}

test "a puzzle by itself has no number but those that can be read" with scenarios {
  with_tool(() => {
    page_text = run_command("--seed 12 --played 5 --show puzzle").stdout
    expect words_on(page_text).filter(word => word[0].is_digit()).join(" ") == "7 6 2 0 0 4 3 0 0 1"
    expect smudges_on(page_text).size == 18 and height_of(page_text) == 657
  })
}

test "a smudge's shape depends on the puzzle's number, and not on the results" with scenarios {
  played = each(0..6)
  with_tool(() => {
    finished = smudges_on(run_command("--seed 5 --played 6").stdout)
    unfinished = smudges_on(run_command("--seed 5 --played {played}").stdout)
    shared_count = min(finished.size, unfinished.size)
    expect shared_count >= 14 and unfinished[..shared_count] == finished[..shared_count]
  })
}
