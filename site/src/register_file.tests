import ./rules/model { Person, parliament_of }
import ./rules/name { Name }
import ./sample/sample { vellmark }
import ./testing/small_parliament { small_parliament }

// Returns why the file is refused, or nothing if it opens.
fn refusal(text: Str) -> Text {
  _ = read_register(text) catch refused { return refused.message }
  ""
}

// Returns each text that can be made by replacing just one `from`.
fn each_replaced(text: Str, from: Str, to: Str) -> List<Text> {
  parts = text.split_text(from).list()
  List.filled_by(parts.size - 1, at => parts[..at + 1].join(from) + to + parts[at + 1..].join(from))
}

test "whatever the page downloads opens as it was" (people: [Person; 7], name: Name) {
  var register = parliament_of(people, 1)
  register.name = name
  expect read_register(json.encode(register)) == register
}

expect read_register(json.encode(vellmark)) == vellmark

test "an unknown field is refused and named, in any object and with any value" {
  value = each("1", "null", "[]", `{"first":"2025-01-01"}`)
  files = each_replaced(json.encode(small_parliament()), `{"`, `{"extra":` + value + `,"`)
  expect files.size == 40 and files.all(file => refusal(file).contains("“extra”"))
}

test "every field that's misspelled is refused and named" {
  files = each_replaced(json.encode(small_parliament()), `":`, `_x":`)
  expect not files.is_empty() and files.all(file => refusal(file).contains("_x”"))
}

// It has just the fields that are needed.
const sparse = `{"name":"A","minimum":1,"parties":[],"members":[[1,{"id":1,"name":"Ann"}],`
  + `[2,{"id":2,"name":"Ben","leaves":[{"period":{"first":"2024-01-01"}}],`
  + `"parties":{"memberships":[{"since":"2024-01-01"}]}}]],"bills":[[1,{"id":1,"title":"B"}]],`
  + `"votes":[[1,{"id":1,"bill":1,"question":"Q","day":"2024-03-01"}]]}`

test "a field may be left out, and one that's empty may be null, as other programs write it" {
  (plain, spelled) = each(
    (`"Ann"`, `"Ann","constituency":null,"terms":null,"leaves":null`),
    (`"first":`, `"last":null,"first":`),
    (`"since":`, `"party":null,"since":`),
    (`"Q"`, `"Q","ballots":null`),
    (`"minimum":1`, `"minimum":1.0`),
    (`{"name":"A"`, "\u{feff}" + `{"name":"A"`),
  )
  expect sparse.contains(plain)
  expect read_register(sparse.replace(plain, spelled)) == read_register(sparse)
}

test "a file is refused if anything else that it says would be lost" {
  (good, bad) = each(
    (`"leaves":`, `"leaves":[],"leaves":`),
    (`"Q"`, `"Q","reason":"A leave's field"`),
    (`"Q"`, `"Q","ballots":[[1,"aye","no"]]`),
    (`"Ann"`, `"Ann\ud83d"`),
  )
  expect read_register(sparse.replace(good, bad)) fails _
}
