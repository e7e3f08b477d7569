test "columns are found by name, and others are ignored" {
  expect parse("\u{feff}Frequency,owner, File\r\n 40,Ann,\"a, b.ods\"\r\n,,\r\n0,Bo, c\r\n")
    == [Row { file: "a, b.ods", frequency: 40 }, Row { file: " c", frequency: 0 }]
}

test "two ignored columns may have the same heading" {
  expect parse("file,Notes,frequency,notes\na.ods,daily,40,Ann\n")
    == [Row { file: "a.ods", frequency: 40 }]
}

type Heading = notes | shouted_notes | empty | space | file_owner

table heading_text(heading: Heading) -> Str {
  :notes         => "notes"
  :shouted_notes => "NOTES"
  :empty         => ""
  :space         => " "
  :file_owner    => "file owner"
}

type OtherColumn { position: u8, heading: Heading, cell: Text }

test "other columns change nothing, wherever they are and whatever they hold" (
  others: List<OtherColumn>,
) {
  var headings: List<Text> = ["file", "frequency"], cells: List<Text> = ["a.ods", "40"]
  for other in others {
    position = other.position % (headings.size + 1)
    headings.insert(position, heading_text(other.heading))
    cells.insert(position, "\"{other.cell.replace("\"", "\"\"")}\"")
  }

  expect parse("{headings.join(",")}\n{cells.join(",")}\n")
    == [Row { file: "a.ods", frequency: 40 }]
}

test "a list that could be read in two ways is refused" {
  expect parse("file,frequency,File\na,1,b\n") fails BadList { .. }
  expect parse("frequency,file,frequency\n1,a,2\n") fails BadList { .. }
  expect parse("file,frequency\na,1,200\n") fails BadList { .. }
  expect parse("file,frequency,year\na,2027\n") fails BadList { .. }
}

test "a file's name needn't be UTF-8" {
  rows = parse(concat(["file,frequency\ncaf", [0xe9], ",1\n"]))
  expect system.raw_name_bytes(rows[0].file) == concat(["caf", [0xe9]])
}

test "a frequency is a whole number in range" {
  expect parse("file,frequency\na,4294967295\n")[0].frequency == 4294967295
  bad = each("", "-1", "1.5", "daily", "4294967296", "99999999999999999999999")
  expect parse("file,frequency\na,1\nb,{bad}\n") fails BadList {
    message: "line 3: a frequency is a whole number from 0 to 4294967295",
  }
}

test "a list that isn't well formed is refused" {
  expect parse("") fails BadList { .. }
  expect parse("a.ods,3\n") fails BadList { message: "the first line has no column called file" }
  expect parse("file,frequency\n,3\n") fails BadList { message: "line 2: no file is named" }
  expect parse("file,frequency\na\n") fails BadList { .. }
  expect parse("file,frequency\n\"a,3\n") fails BadList { .. }
}

test "damaged input is read or refused" (position: u8, new_byte: u8?) {
  var input = copy "file,frequency\r\n\"a,b\",12\nc,3\n".bytes
  index = position % input.size
  if new_byte is some(byte) { input[index] = byte } else { input.truncate(index) }
  rows = parse(input) catch _ { return }
  expect rows.all(row => not row.file.is_empty())
}
