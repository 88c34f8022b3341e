// Reads CSV into numbered rows, and finds which kind of spreadsheet it is from its columns.
import csv
import ./problem { Problems }
import ./word { key_of, word_in }

pub table Column | label: Str {
  date           | "Date"
  bill           | "Bill"
  question       | "Question"
  member         | "Member"
  ballot         | "Ballot"
  constituency   | "Constituency"
  party          | "Party"
  from           | "From"
  to             | "To"
}

pub table Kind | label: Str {
  members      | "list of members"
  roll_call    | "roll call"
}

table needed_by(kind: Kind) -> List<Column> {
  :members   => [:member, :party, :from]
  :roll_call => [:date, :bill, :question, :member, :ballot]
}

table optional_in(kind: Kind) -> List<Column> {
  :members   => [:to, :constituency]
  :roll_call => [:constituency, :party]
}

// `number` is the one that a spreadsheet shows beside the row.
pub data Row { number: Int, cells: List<Text> }

// Each row has a cell for every column. `places` leaves out a column that the file doesn't have.
pub data Sheet { kind: Kind, places: Map<Column, Int>, ignored: List<Text>, rows: List<Row> }

pub spec fn Sheet.has_columns_of(self, kind: Kind) -> Bool {
  every column in needed_by(kind) { @places.has(column) }
}

// Returns the rows that aren't blank. It goes on after one that isn't CSV, to find every problem.
fn rows_in(text: Str, separator: csv.Separator, edit problems: Problems) -> List<Row> {
  strict = csv.repair(text, separator, csv.Leniency { trim_around_quotes: true })
  var reader = csv.line_reader(separator), rows = List<Row>(), number = 1
  reader.max_row_bytes = strict.size + 1
  for line in strict.split('\n') {
    match reader.add_line(line) {
      :row => if reader.row.any(cell => not cell.is_blank()) {
        rows.push(Row { number, cells: reader.row })
      }
      :invalid(reason) => problems.add([number], "This isn't CSV: {reason.message()}.")
      :need_input => {}
    }

    if not reader.is_mid_row() { number += 1 }
  }

  if reader.end() is :invalid(reason) {
    problems.add([number], "This isn't CSV: {reason.message()}.")
  }

  rows
}

fn column_named(heading: Str) -> Column? { Column.from_name(key_of(heading)) }

// It's the one that first sets a known heading apart, since the other may be in any cell's text.
fn separator_of(text: Str) -> csv.Separator {
  for lines in text.split('\n') {
    for line in lines.split('\r') {
      (commas, semicolons) = (headings_in(line, ','), headings_in(line, ';'))
      if commas + semicolons > 0 {
        return if semicolons > commas { ';' } else { ',' }
      }
    }
  }

  ','
}

fn headings_in(line: Str, separator: csv.Separator) -> Int {
  line.replace(`"`, "").split(separator).list().count(cell => column_named(cell) is not none)
}

fn kind_of(columns: [Column]) -> Kind {
  (list, call) = (needed_by(:members), needed_by(:roll_call))
  if call.all(it => columns.has(it)) { return :roll_call }
  if list.all(it => columns.has(it)) { return :members }
  if call.count(it => columns.has(it)) > list.count(it => columns.has(it)) {
    :roll_call
  } else {
    :members
  }
}

// Returns none if the text has none of the columns. Otherwise it returns what it could read.
pub fn read_sheet(text: Str, edit problems: Problems) -> Sheet? {
  claim if problems.is_empty() { result is some(sheet) and sheet.has_columns_of(sheet.kind) }

  var rows = rows_in(text, separator_of(text), edit problems)
  header = if rows.is_empty() { Row { number: 1, cells: [] } } else { rows.remove(0) }
  columns = header.cells.filter_map(column_named)
  if columns.is_empty() {
    problems.add([1], "The first row has to name the columns, separated by commas or semicolons.")
    return none
  }

  width = header.cells.size
  for row in rows {
    if row.cells.size == width { continue }
    problems.add(
      [row.number],
      "There should be {width.with_noun("cell", "cells")}, one for each column, and not {row.cells.size}.",
    )
  }

  rows.retain(row => row.cells.size == width)
  kind = kind_of(columns)
  var places = Map<Column, Int>(), ignored = List<Text>()
  for at, heading in header.cells {
    if column_named(heading) is some(column) and (needed_by(kind) + optional_in(kind)).has(column) {
      if places.get_or_insert(column, at) != at { continue }
      if columns.count(it => it == column) > 1 {
        problems.add([header.number], "The column {column.label} is repeated.")
      }
    } else if word_in(heading) is some(word) {
      ignored.push(word.text)
    } else if rows.any(row => not row.cells[at].is_blank()) {
      ignored.push("unnamed column {at + 1}")
    }
  }

  for column in needed_by(kind) {
    if places.has(column) { continue }
    problems.add(
      [header.number],
      "The column {column.label} is missing, and a {kind.label} needs it.",
    )
  }

  Sheet { kind, places, ignored, rows }
}
