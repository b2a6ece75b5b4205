// The claims say that what the masks read is right. These say that they do read ordinary lines,
// since giving up on every line would meet the claims too.
const header: List<Text> = List.filled_by(42, column => "c{column}")

// The padding moves the word through every place in a window, and across the end of one.
test "the masks read each word for yes and no, wherever it is in a window" {
  (word, answer) = each(
    ("yes", true),
    ("Y", true),
    ("TRUE", true),
    ("1", true),
    ("No", false),
    ("n", false),
    ("fAlse", false),
    ("0", false),
  )
  ending = each("\n", "\r\n")
  for long_cells in 0..=39 {
    for short_cells in [0, 1, 39 - long_cells] {
      at = min(long_cells + short_cells, 39)
      line = "{"no,".repeat(long_cells)}{"0,".repeat(at - long_cells)}{word},{"n,".repeat(39 - at)}{word}{ending}"
      town = Town { conditions: u64(Int(answer)) << at, worked: answer }
      expect simple_answers(line + "x".repeat(window), 0, Layout { header, separator: ',' })
        == (town, line.size)
    }
  }
}
