import ./problem { Problem }

// Puts each problem as in "3 4: Its message."
pub fn described(problems: [Problem]) -> List<Text> {
  problems.map(it => "{it.rows.map(row => "{row}").join(" ")}: {it.message}")
}
