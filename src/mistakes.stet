// What's wrong with a family's file, and which of its bad lines to report.
import unicode { name_key }

pub data Mistake {
  // In words for the person who wrote the file.
  message: Text,
  // The person or commitment that a `busy` or `off` line looked for in vain, if that's the trouble.
  missing_name: Text? = none,
}

pub data BadLine { number: Size, keyword: Text, text: Text, mistake: Mistake }

pub fn mistake(message: Str) -> Mistake { Mistake { message } }

pub fn missing(name: Str, message: Str) -> Mistake { Mistake { message, missing_name: Text(name) } }

// As in "family.txt: line 2: Ava is named twice".
pub fn Mistake.in_file(self, path: Path) -> Text { "{path.display()}: {@message}" }

// Returns the first bad line, but passes over one that may only be bad because another is. Here
// both lines are bad, since the second doesn't say who it's for, and so makes no commitment:
//
//     off Piano | Feb 15
//     busy Piano | Tue
//
// "There's no 'busy' line called 'Piano'" would send the parent to the wrong line, so it's the
// second that's reported.
pub fn line_to_report(bad_lines: [BadLine]) -> BadLine? {
  claim (result is none) == bad_lines.is_empty()

  bad_lines.min_by(line => (is_excused(line, bad_lines), line.number))
}

// Returns whether another bad line may have been meant to give this one the name that it misses.
// That line couldn't be read, and may have lost a bar, so the name counts anywhere in its text. A
// chance match only changes which mistake is reported first.
fn is_excused(line: BadLine, bad_lines: [BadLine]) -> Bool {
  name = line.mistake.missing_name else return false
  bad_lines.any(other => {
    gives_names_to(other.keyword, line.keyword) and name_key(other.text).contains(name_key(name))
  })
}

table gives_names_to(giver: Str, taker: Str) -> Bool {
  "arrangement" | "busy" or "off" => true
  "busy"        | "off"           => true
  _             | _               => false
}
