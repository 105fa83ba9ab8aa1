import random
import ./examples { matches_of }

test "teams are sorted by their names in lower case, and scores are turned to suit" {
  cup = Tournament.read("""
    # Autumn cup
    Red Lion 4-4 Dog & Duck
    the Crown 2–0 Red Lion

    Red  Lion 3-0 Under 18s
    Dog & Duck 0-0 Under 18s
    Under 18s 0-1 the Crown
    """)
  expect cup.names == ["Dog & Duck", "Red Lion", "the Crown", "Under 18s"]
  expect cup.results == matches_of(4, "4-4 - 0-2 0-0 3-0 1-0")

  // By code point, é comes after z, and an underscore before any letter in lower case.
  expect Tournament.read("Éze v zoo\nébène v _x\nAsh v zoo").names
    == ["_x", "Ash", "zoo", "ébène", "Éze"]
}

test "a match that has v, or is left out, hasn't been played" {
  expect Tournament.read("Oak 2-1 Elm\nAsh v Oak\n").results == matches_of(3, "- - 1-2")
  expect Tournament.read("Oak v Elm\nAsh v Oak").results == matches_of(3, "- - -")
}

test "white space, comments, line endings and a byte-order mark don't matter" {
  expect Tournament.read("\u{feff} Old\t Oak\u{a0}2-1\tElm \r\n \r\n  # 1-0 v\r\nAsh v Old Oak\r")
    == Tournament.read("Old Oak 2-1 Elm\nAsh v Old Oak")
}

test "a name may be anything that isn't a score or v" {
  name = each(
    "Henry V",
    "1860",
    "A-1",
    "1-",
    "-1-0",
    "1-2-3",
    "1–2-3",
    "1—0",
    "vv",
    "Fans #1",
    "<b>&[*",
    "é".repeat(24),
  )
  expect Tournament.read("Oak 20-0 {name}\nElm 00-07 Oak").names.any(read => read == name)
}

fn fault_in(file: [u8]) -> BadFile? {
  _ = Tournament.read(file) catch bad { return bad }
  none
}

test "a bad file is refused at its first line at fault" {
  (line, problem) = each(
    ("Oak Ash", Problem.no_score),
    ("Oak 1 - 0 Ash", :no_score),
    ("Oak -1-0 Ash", :no_score),
    ("Oak +1-0 Ash", :no_score),
    ("Oak V Ash", :no_score),
    ("Oak v 1-0 Ash", :several_scores),
    ("Class 21-22 1-0 Ash", :several_scores),
    ("1-0 Ash", :no_name),
    ("Ash v", :no_name),
    ("#Season 2026-27", :hash_first),
    ("Ash v ## Oak", :hash_first),
    ("Ash 1-1 Oak # the replay, after extra time", :hash_as_word),
    ("Ash 21-0 Oak", :too_many_goals),
    ("Ash 0–99999999999999999999 Oak", :too_many_goals),
    ("Wolverhampton Grammar XII v Oak", :name_too_long),
    ("Oak v A\u{7}sh", :control_in_name),
    ("Oak v A\u{9b}sh", :control_in_name),
    ("Oak v \u{202e}Ash", :control_in_name),
    ("Oak v Ash\u{ffff}", :control_in_name),
    ("Ash 1-1 oak", :names_alike),
    ("Ash v ASH", :names_alike),
    ("Ash v ÉLM", :names_alike),
    ("Ash v E\u{301}lm", :names_alike),
    ("Ash 1-0 Ash", :plays_itself),
    ("Oak 1-0 Élm", :pair_repeated),
    ("Élm v Oak", :pair_repeated),
  )
  expect fault_in("# Cup\r\nOak 1-0 Élm\n\n{line}\nnonsense") == BadFile { line: 4, problem }
}

test "a file has three to five teams, and is all UTF-8" {
  expect Tournament.read(each("", "# Cup\n", "A 1-0 B")) fails BadFile {
    line: none,
    problem: :too_few_teams,
  }

  expect Tournament.read("A v B\nC v D\nE v A\nF v A") fails BadFile {
    line: some(4),
    problem: :too_many_teams,
  }

  latin1: List<u8> = ['#', 0xe9]
  expect Tournament.read(concat(["A v B\n", latin1])) fails BadFile {
    line: some(2),
    problem: :not_utf8,
  }

  expect Tournament.read(concat(["A B\n", latin1])) fails BadFile { line: some(1), .. }
}

type ListedGoals = Int where 0 <= it <= 20

test "a season reads back the same, whatever the order of its lines and their teams" (
  team_count: TeamCount,
  scores: [(ListedGoals, ListedGoals)?; 10],
  seed: Int,
) {
  all: List<Text> = ["_x", "ash", "Elm 2", "zoo", "Éze"]
  var rng = random.new(seed), results = league.fixtures(team_count), lines = List<Text>()
  for at, edit game in results {
    game.score = scores[at].map(((home, away)) => Score { home, away })
    (ahead, behind) =
      scores[at].map(((home, away)) => ("{home}-{away}", "{away}–{home}")) else ("v", "v")
    (home, away) = (all[game.home], all[game.away])
    lines.push(if rng.chance(0.5) { "{home} {ahead} {away}" } else { "{away} {behind} {home}" })
  }

  rng.shuffle(edit lines)
  read = Tournament.read(lines.join("\n"))
  expect read.names == all[..team_count] and read.results == results
}

test "any bytes are read or refused" (file: List<u8>) {
  if fault_in(file) is some(bad) { expect (bad.line is none) == (bad.problem == :too_few_teams) }
}

// All the characters that have one of Unicode's properties.
fn all_with(property: Str) -> List<Char> {
  ranges = unicode.property_ranges(property) else panic("Unicode has this property")
  var found = List<Char>()
  for ends in ranges.chunks(2) {
    for code in ends[0]..=ends[1] { found.push(Char.of(u32(code)) else panic("a surrogate")) }
  }

  found
}

// A byte-order mark is skipped, and the marks that turn text round are refused as controls.
const invisible = all_with("Default_Ignorable_Code_Point")
  .filter(character => character != '\u{feff}' and not character.is_unsafe_to_print())

const slight = [invisible, all_with("Punctuation"), all_with("Space_Separator")]

test "no space, punctuation or invisible character makes a second team" {
  for character in slight[each(0..3)] {
    expect fault_in("Ash v Elm\nOak v A{character}sh") == BadFile { line: 2, problem: :names_alike }
  }
}

// Spells a name with any mix of capitals and slight characters, which may part a letter from its
// accent.
fn respelled(name: Str, edit rng: random.Rng) -> Text {
  var spelling = ""
  for letter in unicode.nfd(name).chars {
    spelling.push_char(if rng.chance(0.5) { unicode.upper_char(letter) } else { letter })
    pool = slight[rng.below(3)]
    if rng.chance(0.5) { spelling.push_char(pool[rng.below(pool.size)]) }
  }

  if rng.chance(0.5) { unicode.nfc(spelling) } else { spelling }
}

test "however a team is spelled, it's one team or its second spelling is refused" (seed: Int) {
  var rng = random.new(seed)
  name = each("Café", "Αθήνα", "Team1", "הפועל")
  first = respelled(name, edit rng)
  second = if rng.chance(0.1) { first + " " } else { respelled(name, edit rng) }
  file = "Oak v {first}\nElm v Oak\n{second} v Elm\nAsh v {second}"
  if unicode.words(first) == unicode.words(second) {
    expect Tournament.read(file).names.size == 4
  } else {
    expect fault_in(file) == BadFile { line: 3, problem: :names_alike }
  }
}

test "a name needs something visible" {
  for character in invisible {
    bad = fault_in("Ash v {character} {character}") else panic("three teams are needed")
    expect "{bad}" == "line 1: a name has to have something visible in it"
  }
}

test "a byte-order mark changes nothing, wherever it stands" {
  file = each(
    "# Cup\r\nOak 12-0 Élm\r\n\r\nWolverhampton Grammar XI v Oak",
    "Oak v Elm\r\nElm v Oak",
    "Oak v",
  )
  for (at, _) in unicode.char_indices(file + " ") {
    marked = "{file[..at]}\u{feff}\u{feff}{file[at..]}"
    expect fault_in(marked) == fault_in(file)
    if fault_in(file) is none { expect Tournament.read(marked) == Tournament.read(file) }
  }
}

test "a byte-order mark doesn't mend the character that it splits" {
  halves: List<u8> = [0xc3, 0xef, 0xbb, 0xbf, 0xa9]
  expect fault_in(concat(["A v B\nA v ", halves])) == BadFile { line: 2, problem: :not_utf8 }
}

test "any other difference makes another team" {
  (one, other) = each(
    ("Oak", "Oak (aet)"),
    ("Elm", "(1-0) Elm"),
    ("Işık", "IŞIK"),
    ("Café", "Cafe"),
    ("Team #1", "Team #2"),
    ("Oak", "Oak+"),
    ("⚽", "🏆"),
    ("Home", "Away"),
  )
  expect Tournament.read("{one} v {other}\nAsh v {one}").names.size == 3
}

const hash_words: List<Text> = ["#", "##", "#1", "1#", "Oak"]

// Every name of one or two of those words.
const hash_names =
  hash_words + hash_words.flat_map(first => hash_words.map(second => "{first} {second}"))

test "a line with a result is a match either way round, or is refused, or is plainly a comment" {
  name = hash_names[each(0..hash_names.size)]
  (ahead, behind, score) = each(("3-1", "1–3", "3-1"), ("v", "v", "-"))
  others = "Yew v Zed\n"
  (leading, trailing) = ("{others} {name} {ahead} Yew", "{others}Yew {behind} {name}")
  words = name.words().list()
  if words[0] == "#" or words[0] == "##" {
    expect Tournament.read("{leading}\nAsh v Yew") == Tournament.read("{others}Ash v Yew")
    expect fault_in(trailing)?.line == 2
  } else if words[0] == "#1" or words.has("#") {
    expect fault_in(leading)?.line == 2 and fault_in(trailing)?.line == 2
  } else {
    read = Tournament.read(leading)
    expect read.names == [name, "Yew", "Zed"] and read.results == matches_of(3, "{score} - -")
    expect Tournament.read(trailing) == read
  }
}

test "a line that starts with # and has no result is a comment" {
  for comment in hash_names.filter(name => name.starts_with("#")) {
    expect Tournament.read("A v B\n{comment} V 1 - 0\nA v C") == Tournament.read("A v B\nA v C")
  }
}

const endings: List<Text> = ["\n", "\r\n", "\r", "\u{b}", "\u{c}", "\u{85}", "\u{2028}", "\u{2029}"]

test "every kind of line ending ends a comment or a match, and counts as one line" (seed: Int) {
  var rng = random.new(seed), file = ""
  var lines: List<Text> = ["Oak 1-0 Elm", "Ash 2-2 Oak", "Elm 0-3 Ash", "# Elm v Yew", "#May", " "]
  rng.shuffle(edit lines)
  for line in lines { file += line + endings[rng.below(endings.size)] }

  expect Tournament.read(file) == Tournament.read("Oak 1-0 Elm\nAsh 2-2 Oak\nElm 0-3 Ash")
  expect fault_in(file + "Elm v Oak") == BadFile { line: 7, problem: :pair_repeated }
  latin1: List<u8> = [0xe9]
  expect fault_in(concat([file, latin1])) == BadFile { line: 7, problem: :not_utf8 }
}

test "two line endings in a row count as two, unless they're CR and LF" {
  for first in endings {
    for second in endings {
      line = if first == "\r" and second == "\n" { 2 } else { 3 }
      expect fault_in("{first}{second}nonsense") == BadFile { line, problem: :no_score }
    }
  }
}
