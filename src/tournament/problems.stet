// What can be wrong with a results file, and the limits that it has to keep to.
import ../season { fewest_teams, most_teams }

pub const most_goals = 20
pub const longest_name = 24

pub table Problem | message: LogLine {
  not_utf8        | "the text isn't UTF-8"
  no_score        | "expected a score such as 2-1, or v, between two names"
  several_scores  | "only one word of a line may be a score or v"
  no_name         | "expected a name on each side of the score or v"
  too_many_goals  | "a side scores from 0 to {most_goals}"
  hash_first      | "a name can't start with #, and a comment with a score or v needs a space after its #"
  hash_as_word    | "a name can't have # as a word, and a comment needs a line of its own"
  name_too_long   | "a name has at most {longest_name} characters"
  control_in_name | "a name can't have control characters"
  name_invisible  | "a name has to have something visible in it"
  names_alike     | "two names differ only in case, spaces, punctuation, invisible characters or how an accent was typed"
  plays_itself    | "a team can't play itself"
  pair_repeated   | "these two teams are already listed together"
  too_many_teams  | "there can't be more than {most_teams} teams"
  too_few_teams   | "there have to be at least {fewest_teams} teams"
}
