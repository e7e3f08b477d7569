// Reads the list of wanted files, which is CSV as a spreadsheet saves it.
import csv
import system

// `file` is relative to the drive's top, or absolute.
pub data Row { file: Text, frequency: u32 }

pub data BadList { message: Text }

pub fn parse(contents: [u8]) -> List<Row> {
  // This keeps bytes that aren't UTF-8, so that the list can name any file.
  text = system.decode_file_name(contents)
  read_rows(text) catch csv.ParseError(e) { fail BadList { message: "{e}" } }
}

fn read_rows(text: Str) -> List<Row> {
  // A named reader would refuse any repeated heading, even of a column that's ignored.
  var reader = csv.reader(text, ','), rows = List<Row>()
  if not reader.next() { fail BadList { message: "there are no lines" } }
  headings = reader.row.map(heading => heading.trim().lower_ascii())
  file_column = column(headings, "file")
  frequency_column = column(headings, "frequency")
  while reader.next() {
    // A spreadsheet saves an empty row as commas.
    if reader.row.all(cell => cell.is_empty()) { continue }
    if reader.row.size != headings.size {
      fail BadList {
        message: "line {reader.line}: it has a different number of cells than the first",
      }
    }

    file = reader.row[file_column]
    if file.is_empty() {
      fail BadList { message: "line {reader.line}: no file is named" }
    }

    frequency = parse_frequency(reader.row[frequency_column]) else fail BadList {
      message: "line {reader.line}: a frequency is a whole number from 0 to {u32.max_value()}",
    }

    rows.push(Row { file, frequency })
  }

  rows
}

fn column(headings: [Text], name: Str) -> Size {
  if headings.count(each => each == name) > 1 {
    fail BadList { message: "the first line has more than one column called {name}" }
  }

  headings.find_where(each => each == name)
    else fail BadList { message: "the first line has no column called {name}" }
}

fn parse_frequency(cell: Str) -> u32? { u32.of(try cell.trim().parse_digits(10)) }
