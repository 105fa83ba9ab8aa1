import ../examples { matches_of, table_of }

test "a small key, checked by hand" {
  standings = table_of(["1 ? ? ? ? 2 ?", "? ? ? ? 1 8 ?", "? ? ? ? ? 0 ?", "? ? ? 1 5 2 6"])
  steps = chain.deduce(standings, []) else panic("it needs no guessing")
  paragraphs = tell(steps, ["Amble", "Birch", "Combe", "Dale"], [])
  expect paragraphs.map(paragraph => "{paragraph.topic}. {paragraph.reasoning}").join("\n") == """
    Birch’s row. Birch scored 1 goal and conceded 8 goals. So they had a goal difference of −7.
    Combe’s goals conceded. Combe conceded no goals. So they conceded nothing to Birch or Dale.
    Dale’s row. Dale took 6 points. So they won 2 games.
    Dale’s wins. Dale won 2 games in all [3] and didn’t score against Combe [2]. So they beat Amble and Birch.
    Dale’s losses. Dale lost 1 game in all and beat Amble and Birch [4]. So they lost to Combe.
    Amble’s games. Amble played 1 game in all and lost to Dale [4]. So they didn’t play Birch or Combe.
    Amble’s goals conceded. Amble conceded 2 goals in all and didn’t play Birch or Combe [6]. So they conceded 2 to Dale.
    Birch’s goals scored. Birch scored 1 goal in all, didn’t play Amble [6] and didn’t score against Combe [2]. So they scored 1 against Dale.
    Dale’s goals scored. Dale scored 5 goals in all, scored 2 against Amble [7] and didn’t score against Combe [2]. So they scored 3 against Birch.
    Dale’s goals conceded. Dale conceded 2 goals in all, beat Birch 3–1 [9] and lost to Combe [5]. So they conceded nothing to Amble and conceded 1 to Combe.
    Birch’s margins. Birch had a goal difference of −7 [1], lost 1–3 to Dale [9] and didn’t play Amble [6]. So they lost to Combe by 5 goals.
    """

  settled = paragraphs.flat_map(paragraph => paragraph.settled)
  expect settled.map(one => one.game).sorted_by(game => (game.away, game.home))
    == matches_of(4, "- - 0-5 0-2 1-3 1-0")
}

test "a step says which result was given, and only the others are announced" {
  standings = table_of(["? 1 ? ? 1 1 ?", "? ? ? ? 1 1 ?", "? 1 ? ? 1 1 ?"])
  results = matches_of(3, "1-0 0-1 1-0")
  steps = chain.deduce(standings, results[..1]) else panic("it needs no guessing")
  paragraphs = tell(steps, ["Ash", "Elm", "Oak"], results[..1])
  expect paragraphs.map(paragraph => "{paragraph.topic}. {paragraph.reasoning}").join("\n") == """
    Ash’s goals scored. Ash scored 1 goal in all and beat Elm 1–0 (given). So they didn’t score against Oak.
    Ash’s goals conceded. Ash conceded 1 goal in all and beat Elm 1–0 (given). So they conceded 1 to Oak.
    Elm’s goals scored. Elm scored 1 goal in all and lost 0–1 to Ash (given). So they scored 1 against Oak.
    Elm’s goals conceded. Elm conceded 1 goal in all and lost 0–1 to Ash (given). So they conceded nothing to Oak.
    """

  settled = paragraphs.flat_map(paragraph => paragraph.settled)
  expect settled.map(one => one.game).sorted_by(game => (game.away, game.home)) == results[1..]
}
