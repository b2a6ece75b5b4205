// The tests of headings that are on several lines are in line_breaks.tests.
import random
import ./reader { parse, refusal }

fn table_with_conditions(count: Size) -> Text {
  names = List.filled_by(count, i => "c{i}").join(",")
  "town,{names},worked\nAsh,{"no,".repeat(count - 1)}yes,no\n"
}

test "a table with no header is refused even if its first town has an unclear answer" {
  expect refusal("Ash,yes,N/A,no\nBay,no,no,yes\nCove,yes,yes,yes\n")
    == "1: expected the columns' names, but found answers"
}

test "a first row that's mostly answers is never taken for the header" (seed: u64) {
  var rng = random.new(seed)
  words: List<Text> = ["yes", "Y", "true", "1", "No", "n", "FALSE", "0"]
  unclear: List<Text> = ["", "?", "N/A", "maybe", "0.5", "yess", "-"]
  clear_count = 2 + rng.below(7)
  var cells = rng.sample(words, clear_count) + rng.sample(unclear, rng.below(clear_count))
  rng.shuffle(edit cells)
  expect refusal("Ash,{cells.join(",")}\nBay{",no".repeat(cells.size)}\n")
    == "1: expected the columns' names, but found answers"
}

test "a header may have a few names that are also answers" {
  names = each("X,Y", "A,B,Y", "A,B,N,Y", "1,2,3,worked", "0,1,2,worked")
  expect refusal("town,{names}\nAsh{",1".repeat(names.count(",") + 1)}\n") == "accepted"
}

test "a mask holds 64 conditions" {
  expect parse(table_with_conditions(64)).towns.all[0].conditions == u64(1) << 63
  expect refusal(table_with_conditions(65))
    == "1: there are 65 conditions, and at most 64 can be compared"
}
