// Reads a table from text, with an entry on each line.
import unicode
import ./tables { Commonness, EntryError, Table }

pub type LineProblem = bad_commonness | bad_entry(EntryError)

// Lines are numbered from 1.
pub data LineError { line: Int, problem: LineProblem }

LineError is Shown {
  fn text(self) -> Text {
    match @problem {
      :bad_commonness => "line {@line}: the commonness has to be a whole number from 0% to 100%"
      :bad_entry(error) => "line {@line}: {error}"
    }
  }
}

pub fn parse(text: Str) -> Table fails LineError {
  var table = Table.new()
  for index, line in text.lines() {
    add_line(edit table, line) catch problem { fail LineError { line: index + 1, problem } }
  }

  table
}

fn add_line(edit table: Table, line: Str) fails LineProblem {
  // Any line may begin with a byte order mark, since the text may be several files joined.
  var fields = unicode.words(line.trim_prefix("\u{feff}"))
  if fields.find_where(field => field.starts_with("#")) is some(comment) {
    fields.truncate(comment)
  }

  if fields.is_empty() { return }

  word = fields.remove(0)
  var commonness: Commonness = 100
  if fields.last()?.strip_suffix("%") is some(digits) {
    commonness = parse_commonness(digits) else fail :bad_commonness
    _ = fields.pop()
  }

  table.add(word, fields.join(" "), commonness) catch error { fail :bad_entry(error) }
}

fn parse_commonness(digits: Str) -> Commonness? { Commonness.of(try digits.to_int()) }
