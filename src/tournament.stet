// Reads the teams and matches of a real tournament from a results file.
import unicode
import ./league { Goals, Match, Score, Team, is_round_robin }
import ./season { TeamCount }

// Nothing is kept of the order that the file had them in, so that can't change a page.
pub type Tournament { pub readonly names: List<Text>, pub readonly results: List<Match> }
  claim 3 <= @names.size <= 5
  claim is_round_robin(@results, @names.size)

const most_teams = 5
const most_goals = 20
const longest_name = 24

pub table Problem | message: LogLine {
  not_utf8        | "the text isn't UTF-8"
  no_score        | "expected a score such as 2-1, or v, between two names"
  several_scores  | "only one word of a line may be a score or v"
  no_name         | "expected a name on each side of the score or v"
  too_many_goals  | "a side scores from 0 to 20"
  hash_first      | "a name can't start with #, and a comment with a score or v needs a space after its #"
  hash_as_word    | "a name can't have # as a word, and a comment needs a line of its own"
  name_too_long   | "a name has at most 24 characters"
  control_in_name | "a name can't have control characters"
  name_invisible  | "a name has to have something visible in it"
  names_alike     | "two names differ only in case, spaces, punctuation, invisible characters or how an accent was typed"
  plays_itself    | "a team can't play itself"
  pair_repeated   | "these two teams are already listed together"
  too_many_teams  | "there can't be more than 5 teams"
  too_few_teams   | "there have to be at least 3 teams"
}

// `line` counts from 1, and is none if no one line is at fault.
pub data BadFile { line: Int?, problem: Problem }

pub BadFile is Shown {
  fn text(self) -> LogLine {
    if @line is some(line) { "line {line}: {@problem.message}" } else { @problem.message }
  }
}

// One line of the file. The score has the goals of `first` first.
data Listing { first: Text, second: Text, score: Score? }

pub fn Tournament.read(file: [u8]) -> Tournament {
  var names = List<Text>(), listings = List<Listing>(), number = 0, at = 0
  while at < file.size {
    number += 1
    add_line(read_line(file, edit at), edit names, edit listings) catch problem {
      fail BadFile { line: number, problem }
    }
  }

  team_count = TeamCount.of(names.size) else fail BadFile { line: none, problem: :too_few_teams }
  names.sort_by(name => unicode.lower(name))
  var results = league.fixtures(team_count)
  for edit game in results {
    game.score = score_of(names[game.home], names[game.away], listings)
  }

  Tournament { names, results }
}

const byte_order_mark: Char = '\u{feff}'

// Returns the line that starts at `at`, without any byte-order marks, and moves past its ending.
fn read_line(file: [u8], edit at: Int) -> Text {
  var line = ""
  while at < file.size {
    (character, size) = file.decode_char(at) else fail Problem.not_utf8
    at += size
    if character == '\r' {
      while skip(byte_order_mark, file, edit at) {}
      _ = skip('\n', file, edit at)
    }

    if character is '\n' | '\r' | '\u{b}' | '\u{c}' | '\u{85}' | '\u{2028}' | '\u{2029}' { break }
    if character != byte_order_mark { line.push_char(character) }
  }

  line
}

// Moves past `wanted` if it comes next, and says whether it did.
fn skip(wanted: Char, file: [u8], edit at: Int) -> Bool {
  (character, size) = file.decode_char(at) else return false
  if character == wanted { at += size }
  character == wanted
}

fn add_line(line: Str, edit names: List<Text>, edit listings: List<Listing>) {
  words = unicode.words(line)
  if words.is_empty() { return }
  if words[0].starts_with("#") {
    // A line such as "#1 Club 3-0 Oak" may be meant as a match, so it can't just be skipped.
    if words.any(is_result) and words[0].chars.any(sign => sign != '#') { fail Problem.hash_first }
    return
  }

  listing = read_listing(words)
  add_team(listing.first, edit names)
  add_team(listing.second, edit names)
  if listing.first == listing.second { fail Problem.plays_itself }
  if listings.any(other => other.has(listing.first) and other.has(listing.second)) {
    fail Problem.pair_repeated
  }

  listings.push(listing)
}

fn Listing.has(self, name: Str) -> Bool { @first == name or @second == name }

fn add_team(name: Str, edit names: List<Text>) {
  if names.any(other => other == name) { return }
  if names.any(other => likeness(other) == likeness(name)) { fail Problem.names_alike }
  if names.size == most_teams { fail Problem.too_many_teams }
  names.push(name)
}

// What's the same in two spellings of one name. Characters are dropped first, since one may stand
// between a letter and its accent.
fn likeness(name: Str) -> Text {
  kept =
    unicode.split_where(name, character => is_invisible(character) or is_punctuation(character))
  unicode.name_key(kept.join(""))
}

fn is_invisible(character: Char) -> Bool {
  character.is_space() or unicode.is_default_ignorable(character)
}

fn is_punctuation(character: Char) -> Bool { unicode.category(character).label.starts_with("P") }

fn read_listing(words: [Str]) -> Listing {
  at = words.find_where(is_result) else fail Problem.no_score
  if words[at + 1..].any(is_result) { fail Problem.several_scores }

  var score: Score? = none
  if sides_of(words[at]) is some((first, second)) {
    score = Score { home: read_goals(first), away: read_goals(second) }
  }

  Listing { first: read_name(words[..at]), second: read_name(words[at + 1..]), score }
}

fn is_result(word: Str) -> Bool { word == "v" or sides_of(word) is not none }

// The digits on each side of a score's hyphen or en dash, however many there are.
fn sides_of(word: Str) -> (Str, Str)? {
  (first, rest) = word.cut_text(if word.has('-') { "-" } else { "–" })
  second = try rest
  if is_number(first) and is_number(second) { (first, second) } else { none }
}

fn is_number(word: Str) -> Bool {
  not word.is_empty() and word.bytes.all(byte => byte.is_digit())
}

fn read_goals(digits: Str) -> Goals {
  goals = digits.to_int() else fail Problem.too_many_goals
  if goals > most_goals { fail Problem.too_many_goals }
  goals
}

fn read_name(words: [Str]) -> Text {
  name = words.join(" ")
  if name.is_empty() { fail Problem.no_name }
  if words.has("#") { fail Problem.hash_as_word }
  if name.starts_with("#") { fail Problem.hash_first }
  if name.char_count() > longest_name { fail Problem.name_too_long }
  if name.chars.any(is_control) { fail Problem.control_in_name }
  if name.chars.all(is_invisible) { fail Problem.name_invisible }
  name
}

// This takes in the marks that turn text round, and the two code points that XML can't hold.
fn is_control(character: Char) -> Bool {
  character.is_unsafe_to_print() or character is '\u{fffe}' | '\u{ffff}'
}

// A pair that isn't listed hasn't played.
fn score_of(home: Str, away: Str, listings: [Listing]) -> Score? {
  listing = try listings.first_where(one => one.has(home) and one.has(away))
  score = try listing.score
  if listing.first == home { score } else { Score { home: score.away, away: score.home } }
}
