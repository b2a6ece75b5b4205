// A heading may have line breaks and a town's name may not, so that stray quotes can't lose a town.
import random
import ./reader { one_of, parse, refusal, written_row }

test "wrapping a heading doesn't change it, and its other white space is kept" (seed: u64) {
  var rng = random.new(seed), meant = "a", wrapped = "a"
  spaces: List<Text> = ["", "", " ", "  ", "\t", "\u{a0}", "\u{b}", "\u{85}", "\u{2028}"]
  for _ in 0..rng.below(5) {
    var gap = one_of(edit rng, spaces)
    break_count = rng.below(3)
    for _ in 0..break_count {
      gap.add(one_of(edit rng, ["\n", "\r", "\r\n"]))
      gap.add(one_of(edit rng, spaces))
    }

    word = one_of(edit rng, ["b", "é", "\u{1b}", "\u{200b}"])
    meant.add("{if break_count > 0 { " " } else { gap }}{word}")
    wrapped.add("{gap}{word}")
  }

  header = "town,\"\n{wrapped}\",\"ok {wrapped}\r\n\"\n"
  read = parse("{header}Ash,1,1\nBay,0,0\n")
  expect read.conditions == [meant] and read.outcome == "ok {meant}" and read.towns.all.size == 2
  expect refusal("{header}Ash,?,1\n")
    == "{header.count("\n") + 1}: \"{meant}\" must be yes or no, but is \"?\""
}

test "a heading on several lines is refused only if one of them is a town's row" {
  expect refusal("town,a,\"b,ok\nAsh,1,0\",1\nBay,n,n,no\n")
    == "1: a column's name runs into a town's row, so look for a stray quote"
  expect refusal("town,\"roads,\nrail, bus\",\"worked\nyes,no\"\nAsh,1,1\n") == "accepted"
}

test "a line break anywhere in a town's name is refused, however the table is written" (seed: u64) {
  var rng = random.new(seed)
  for separator in ",;\t|".chars {
    var text = written_row(edit rng, ["town", "a", "worked"], separator), name = "Ash Vale"
    for at in 0..rng.below(4) {
      text.add(written_row(edit rng, ["t{at}", "1", "0"], separator))
    }

    line = text.count("\n") + 1
    name.insert(rng.below(name.size + 1), one_of(edit rng, ["\n", "\r", "\r\n"]))
    text.add("\"{name}\"{separator}1{separator}1\n")
    for at in 0..rng.below(12) {
      text.add(written_row(edit rng, ["u{at}", "0", "0"], separator))
    }

    expect refusal(text) == "{line}: the town's name has a line break, so look for a stray quote"
  }
}

test "a name with a line break is refused, even if each of its lines could be a row" {
  expect refusal("town,a,worked\n\"Ash\nBay,1,1\n\",0,1\n")
    == "2: the town's name has a line break, so look for a stray quote"
}

// Each line below the header is a town, wherever the quotes fall.
test "a table with stray quotes is refused, or else every town is counted" {
  separator = each(",", ";", "\t", "|")
  ending = each("\n", "\r\n")
  lines: List<Text> = ["town,a,b,ok", "Ash,1,0,1", "Bay,n,n,no", "Cove,0,1,1", "Dale,1,1,0"]
  clean = (lines.join(ending) + ending).replace(",", separator)
  for close in 0..=clean.size {
    for open in 0..=close {
      text = "{clean[..open]}\"{clean[open..close]}\"{clean[close..]}"
      read = parse(text) catch _ { continue }
      expect (text, read.towns.all) == (text, parse(clean).towns.all)
    }
  }
}
