// Reads a CSV file as a header and rows. Nothing else decides what a row is.
import csv
import unicode
import ./naming

pub data BadInput { file: Text, line: Size, message: Text }

// A file that's being read. Its rows aren't kept, since the distances may have millions.
pub type Sheet { file: Str, reader: csv.Reader, warnings: List<Text> = [] }

// A named reader would refuse other columns that share a name, and short rows of commas.
pub fn Sheet.new(file: Str, text: Str) -> Sheet { Sheet { file, reader: csv.reader(text, ',') } }

// Stops at the first mistake, whether it's in the file's form or `handle` finds it.
pub fn Sheet.for_each_row(
  edit self,
  needed: [Text],
  optional: [Text],
  handle: fn(Row) fails BadInput,
) {
  header = if @next_row() { @reader.row.map(name => naming.key(name)) } else { [] }
  columns = @find_columns(header, needed, optional)
  while @next_row() {
    if @reader.row.size != header.size {
      fail @problem("a row has a different number of cells than the header")
    }

    handle(Row { file: @file, line: @reader.line, columns, cells: @reader.row })
  }
}

// Returns the warnings for the whole file. Only a survey's first mistake is reported, so any rows
// that it left unread are read just for their warnings, as far as they're valid CSV.
pub fn Sheet.finish(take self) -> List<Text> {
  while (@next_row() catch BadInput(_) { false }) {}
  @warnings
}

// Skips rows that have nothing but commas, which spreadsheets often save. Returns false at the end.
fn Sheet.next_row(edit self) -> Bool {
  loop {
    has_row = @reader.next() catch csv.ParseError(e) {
      fail BadInput { file: @file, line: e.line, message: "{e.kind.message()}" }
    }

    if not has_row { return false }
    @warn_of_long_row()
    if not @reader.row.all(cell => cell.is_blank()) { return true }
  }
}

// A row that runs over several lines may have a long note, or two ditto marks may have quoted the
// rows between them.
fn Sheet.warn_of_long_row(edit self) {
  first = @reader.line
  last = first + @reader.row.sum(cell => line_breaks(cell))
  if last > first {
    @warnings.push("{@file}: lines {first} to {last} were read as one row")
  }
}

// Between quotes, a line that ends in CR alone isn't refused, so it has to count here.
fn line_breaks(cell: Str) -> Int { cell.count("\n") + cell.count("\r") - cell.count("\r\n") }

data Column { name: Text, position: Size }

fn Sheet.find_columns(self, header: [Text], needed: [Text], optional: [Text]) -> List<Column> {
  var columns = List<Column>()
  for name in needed {
    if is_repeated(header, name) { fail @problem("two columns have the same name") }
    position = header.find(name) else fail @problem("there's no column called \"{name}\"")
    columns.push(Column { name, position })
  }

  // The staff may not know that an optional column is read at all, so this message names it.
  for name in optional {
    if is_repeated(header, name) { fail @problem("two columns have the same name, \"{name}\"") }
    if header.find(name) is some(position) { columns.push(Column { name, position }) }
  }

  columns
}

fn is_repeated(header: [Text], name: Str) -> Bool { header.count(other => other == name) > 1 }

fn Sheet.problem(self, take message: Text) -> BadInput {
  BadInput { file: @file, line: @reader.line, message }
}

pub type Row { file: Str, pub readonly line: Size, columns: [Column], cells: [Text] }

// Returns the trimmed cell, or none for an optional column that the file doesn't have.
pub fn Row.cell(self, column: Str) -> Str? {
  found = try @columns.first_where(each => each.name == column)
  unicode.trim(@cells[found.position])
}

pub fn Row.parse<T>(self, column: Str, expected: Str, parser: fn(Str) -> T?) -> T {
  cell = @cell(column) else panic("the sheet has this column")
  parser(cell) else fail @problem("\"{column}\" should be {expected}, but it's \"{cell}\"")
}

pub fn Row.name(self, column: Str) -> Text { @parse(column, "a printable name", naming.parse) }

pub fn Row.problem(self, take message: Text) -> BadInput {
  BadInput { file: @file, line: @line, message }
}
