// Reads a table from text, with an entry on each line.
import unicode
import ./entries { Commonness, EntryError, visible_fields }
import ./tables { Table }

pub type LineProblem = bad_commonness | bad_entry(EntryError)

// Lines are numbered from 1.
pub data LineError { line: Int, problem: LineProblem }

LineError is Shown {
  fn text(self) -> Text {
    match @problem {
      :bad_commonness => "line {@line}: the commonness has to be a whole number from 0% to 100%"
      :bad_entry(error) => "line {@line}: {error}"
    }
  }
}

pub fn parse(text: Str, romaji: Bool = false) -> Table fails LineError {
  var table = Table.new(romaji)
  for index, line in text.lines() {
    add_line(edit table, line) catch problem { fail LineError { line: index + 1, problem } }
  }

  table
}

fn add_line(edit table: Table, line: Str) fails LineProblem {
  visible = visible_fields(line)
  var fields = unicode.words(visible else line)
  if fields.find_where(begins_comment) is some(comment) { fields.truncate(comment) }
  if fields.is_empty() { return }

  word = fields.remove(0).replace("｜", "|")
  var commonness: Commonness = 100
  last = with_narrow_numerals(fields.last() else fail :bad_entry(:empty_reading))
  if last.strip_suffix("%") is some(digits) {
    commonness = parse_commonness(digits) else fail :bad_commonness
    _ = fields.pop()
  } else if fields.size > 1 and is_bare_number(last) {
    // A commonness that lacks its % would become the last character's syllable.
    fail :bad_commonness
  }

  // With one syllable, a bar would become a character that the text has to have.
  if fields.size == 1 and word.has('|') { fail :bad_entry(:uneven(word.split('|').count(), 1)) }

  table.add(word, fields.join(" "), commonness) catch error { fail :bad_entry(error) }
}

fn begins_comment(field: Str) -> Bool { field.starts_with("#") or field.starts_with("＃") }

fn parse_commonness(digits: Str) -> Commonness? { Commonness.of(try digits.to_int()) }

fn is_bare_number(field: Str) -> Bool {
  digits = field.bytes.count(byte => byte.is_digit())
  points = field.count(".")
  digits > 0 and points <= 1 and digits + points == field.size
}

// Only these are converted, since NFKC would also make digits of such characters as ² and ①.
fn with_narrow_numerals(field: Str) -> Text {
  var narrow = ""
  for symbol in field.chars {
    if symbol is '０'..='９' | '．' | '％' {
      narrow.add(unicode.nfkc("{symbol}"))
    } else {
      narrow.push_char(symbol)
    }
  }

  narrow
}
