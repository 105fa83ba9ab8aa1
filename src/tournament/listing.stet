// Reads one line of a results file.
import unicode
import ../league { Goals, Score }
import ./naming
import ./problems { Problem, most_goals }

// A match as it's listed. The score has the goals of `first` first.
pub data Listing { first: Text, second: Text, score: Score? }

pub fn Listing.has(self, name: Str) -> Bool { @first == name or @second == name }

// Returns none for a blank line or a comment.
pub fn Listing.read(line: Str) -> Listing? {
  words = unicode.words(line)
  if words.is_empty() { return none }
  if words[0].starts_with("#") {
    // A line such as "#1 Club 3-0 Oak" may be meant as a match, so it can't just be skipped.
    if words.any(is_result) and words[0].chars.any(sign => sign != '#') { fail Problem.hash_first }
    return none
  }

  read_match(words)
}

fn read_match(words: [Str]) -> Listing {
  at = words.find_where(is_result) else fail Problem.no_score
  if words[at + 1..].any(is_result) { fail Problem.several_scores }

  var score: Score? = none
  if sides_of(words[at]) is some((first, second)) {
    score = Score { home: read_goals(first), away: read_goals(second) }
  }

  Listing { first: naming.read(words[..at]), second: naming.read(words[at + 1..]), score }
}

fn is_result(word: Str) -> Bool { word == "v" or sides_of(word) is not none }

// The digits on each side of a score's hyphen or en dash, however many there are.
fn sides_of(word: Str) -> (Str, Str)? {
  (first, rest) = word.cut_text(if word.has('-') { "-" } else { "–" })
  second = try rest
  if is_number(first) and is_number(second) { (first, second) } else { none }
}

fn is_number(word: Str) -> Bool {
  not word.is_empty() and word.bytes.all(byte => byte.is_digit())
}

fn read_goals(digits: Str) -> Goals {
  goals = digits.to_int() else fail Problem.too_many_goals
  if goals > most_goals { fail Problem.too_many_goals }
  goals
}
