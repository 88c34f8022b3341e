// How a spreadsheet's words and names are compared, with each other and with the register's.
import text_search
import ../rules/name { Name }

// Returns the text with no space at either end, and one between its words.
fn tidy(text: Str) -> Text {
  var spaced = ""
  for c in text.chars {
    if c.is_space() {
      spaced.push(' ')
    } else if c is not '\u{200b}' | '\u{2060}' | '\u{feff}' {
      spaced.push_char(c)
    }
  }

  spaced.words().list().join(" ")
}

// Two texts match if they have the same key, which ignores capitals, accents and extra spaces.
pub fn key_of(text: Str) -> Text { tidy(text_search.fold(text)) }

// What's in a cell that isn't empty.
pub type Word { pub readonly text: Name, pub readonly key: Text }
  claim @key == key_of(@text)

// Returns none if the cell is blank.
pub fn word_in(cell: Str) -> Word? {
  text = try Name.of(tidy(cell))
  Word { key: key_of(text), text }
}

expect word_in(" Émile \u{a0}\n Fox\u{200b} ")?.text == "Émile Fox" and word_in(" \u{a0}") is none
expect ["ÉMILE  FOX", "E\u{301}mile Fox", "\temile\u{202f}fox"].all(it => key_of(it) == "emile fox")
expect ["EmileFox", "Emile-Fox", "Fox Emile", "Emil Fox"].all(it => key_of(it) != "emile fox")
