import ./issue { Plan, Request }
import ./season { TeamCount }
import ./tournament { Tournament }

fn invented(seed: Int, team_count: TeamCount, played: Size? = none) -> Issue {
  Issue(Request { seed, season: :invented(Plan { team_count, played }) })
}

fn real(seed: Int, results: Str) -> Issue {
  Issue(Request { seed, season: :real(Tournament.read(results)) })
}

fn names_in(made: Issue) -> List<Text> { made.clubs.map(club => club.short_name) }

fn hint_of(made: Issue) -> Text { text(made, names_in(made)) }

fn told(made: Issue, number: Int) -> story.Paragraph {
  story.tell(made.key, names_in(made), made.puzzle.given)[number - 1]
}

test "the hint is the first step if that will do" {
  expect hint_of(invented(11, 4))
    == "Hint: Ashby drew no games. So they didn’t draw with Barton or Calder."
}

test "a step that states a smudged number is passed over, as are those that cite it" {
  made = invented(19, 4)
  expect told(made, 1).reasoning.contains("So they won no games")
  expect told(made, 2).reasoning.contains("[1]")
  expect hint_of(made) == "Hint: Amble conceded 1 goal. So they conceded at most 1 to Bexley."
}

test "a hint may give a limit, a goal difference or who won" {
  expect hint_of(invented(315, 3)) == "Hint: Croft took 1 point. So they lost at most 1 game."
  expect hint_of(invented(3, 3))
    == "Hint: Birch scored 3 goals and conceded 2 goals. So they had a goal difference of +1."
  expect hint_of(invented(22, 4))
    == "Hint: Ashby lost 3 games. So they lost to Barton, Combe and Dunmow."
}

test "a step that only cites others after its conclusion is passed over" {
  outcome = invented(424, 4)
  expect told(outcome, 4).reasoning
    == "Bexley won no games. So they didn’t beat Ashby or Calder. That means Ashby beat Bexley [2, 3]."
  expect hint_of(outcome) == "Hint: Bexley drew no games. So they didn’t draw with Calder."

  result = invented(37, 4)
  expect not told(result, 4).reasoning.contains("[")
  expect told(result, 4).settled.map(one => one.citation) == [" [2, 3]"]
  expect hint_of(result) == "Hint: Denby drew no games. So they didn’t draw with Barton or Chart."
}

test "there's no hint if each step that cites no other says that a match wasn't played" {
  made = invented(2, 3, played: 0)
  expect told(made, 1).reasoning == "Amble played no games. So they didn’t play Bexley or Croft."
  expect hint_of(made) == "Hint: none this time."
}

test "a name that looks like a citation isn't taken for one" {
  made = real(9, "Oak [1] 1-0 Elm\nElm 1-0 Ash [2]\nAsh [2] 1-0 Oak [1]")
  expect hint_of(made) == "Hint: Ash [2] drew no games. So they didn’t draw with Oak [1]."
}
