// What rule files and case files have in common: lines, comments, names and lists of names.
import unicode

// Something wrong in what the user wrote. One on the command line has no line number.
pub data Mistake { message: Text, line: Int? = none }

// A line without its comment, and with one space between words.
pub data Statement { text: Text, line: Int }

// Two names are the same if their keys are.
pub data Name { spelling: Text, key: Text }

pub fn statements(source: Str) -> List<Statement> {
  var found = List<Statement>()
  for index, written in source.lines() {
    // Files that were joined may each begin with a byte-order mark.
    line = written.trim_prefix("\u{feff}")

    // An editor may show this as two lines, and a comment on the first would hide the second.
    if unicode.trim(line).chars.any(c => is_unusual_line_break(c)) {
      fail Mistake {
        message: "this line has an unusual line break. Save the file with LF or CR LF line endings",
        line: index + 1,
      }
    }

    var words = unicode.words(line)
    if words.is_empty() or words[0].starts_with("#") { continue }
    if words.find("#") is some(comment) {
      // In "lame in pen # 3, scours", a comment would quietly swallow the rest of the list.
      if begins_with_digit(words[comment + 1..].join(" ")) {
        fail Mistake {
          message: "\"#\" before a number would make the rest of this line a comment. Take out the "
            + "\"#\", as in \"pen 3\", or begin the comment with a word",
          line: index + 1,
        }
      }

      words.truncate(comment)
    }

    text = words.join(" ")
    if text.chars.any(c => c.is_unsafe_to_print()) {
      fail Mistake { message: "this line has a control character", line: index + 1 }
    }

    found.push(Statement { text, line: index + 1 })
  }

  found
}

fn is_unusual_line_break(c: Char) -> Bool {
  c is '\r' | '\u{b}' | '\u{c}' | '\u{85}' | '\u{2028}' | '\u{2029}'
}

fn begins_with_digit(text: Str) -> Bool {
  visible(text).char_list().first() is some(c) and unicode.is_digit(c)
}

// Leaves out invisible characters, and puts one space between the words that remain.
fn visible(text: Str) -> Text {
  unicode.words(unicode.split_where(text, c => unicode.is_default_ignorable(c)).join("")).join(" ")
}

// Splits "seen: a, b" into its heading and the rest, or returns none if there's no colon.
pub fn Statement.heading(self) -> (Str, Str)? {
  (heading, rest) = @text.cut(':')
  (heading.trim(), (try rest).trim())
}

pub fn parse_name(text: Str) -> Name {
  spelling = unicode.words(text).join(" ")
  key = matching_key(without_final_periods(visible(text)))
  if key.is_empty() { fail Mistake { message: "a name is missing" } }

  // Taking any of these as part of a name would quietly turn a slip into a new fact.
  if unicode.split_where(key, c => not unicode.is_letter(c)).has("sometimes") {
    fail Mistake {
      message: "a name can't contain \"sometimes\": {spelling}. Put an effect that only sometimes "
        + "follows on a line of its own, as in \"sometimes: CAUSE -> EFFECT\"",
    }
  }

  for mark in ["->", ",", ":", ";", "#"] {
    if key.contains(mark) {
      fail Mistake { message: "a name can't contain \"{mark}\": {spelling}" }
    }
  }

  for word in ["and", "or"] {
    if key.words().has(word) {
      fail Mistake {
        message: "a name can't contain \"{word}\": {spelling}. Put commas in a list, write a rule "
          + "for each alternative, or use hyphens in one name, as in foot-and-mouth",
      }
    }
  }

  Name { spelling, key }
}

// Ignores case, and which apostrophe was typed, since an editor may curl it either way.
pub fn matching_key(name: Str) -> Text {
  key = unicode.name_key(name)
  if key.is_ascii() { key } else { key.replace("’", "'").replace("‘", "'") }
}

pub fn without_final_periods(name: Str) -> Str {
  unicode.split_suffix_where(name, c => c is '.' | ' ').0
}

// Reads "a, b, c".
pub fn parse_list(text: Str) -> List<Name> { text.split(',').list().map(part => parse_name(part)) }

// Reads "a and b and c".
pub fn parse_conjunction(text: Str) -> List<Name> {
  if text.has(',') {
    fail Mistake {
      message: "join causes with \"and\" if all are needed, or else write a rule for each",
    }
  }

  unicode.words(text)
    .split_where(word => word.equals_no_case_ascii("and"))
    .map(words => parse_name(words.join(" ")))
}
