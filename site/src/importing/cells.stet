// Reads a row's cells. A missing column is a problem already, so its cells aren't more of them.
import time { Date }
import ./problem { Problems }
import ./sheet { Column, Row, Sheet }
import ./word { Word, word_in }

pub fn optional_word(sheet: Sheet, row: Row, column: Column) -> Word? {
  word_in(row.cells[try sheet.places.get(column)])
}

pub fn needed_word(sheet: Sheet, row: Row, column: Column, edit problems: Problems) -> Word? {
  claim result == optional_word(sheet, row, column)
  claim if problems.is_empty() {
    old problems.is_empty() and (result is not none or not sheet.places.has(column))
  }

  word = optional_word(sheet, row, column)
  if word is none and sheet.places.has(column) {
    problems.add([row.number], "{column.label} is empty.")
  }

  word
}

pub fn date_in(word: Word?, row: Row, edit problems: Problems) -> Date? {
  claim if result is some(day) { word is some(it) and Date.parse(it.text) == day }
  claim if problems.is_empty() {
    old problems.is_empty() and (result is not none or word is none)
  }

  text = (try word).text
  day = Date.parse(text)
  if day is none {
    problems.add([row.number], "“{text}” isn't a date such as 2024-03-01.")
  }

  day
}
