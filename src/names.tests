import random
import ./reader { one_of, refusal }

// Each list has the ways to write one letter. The first two ways of the first four are ASCII.
const spellings: List<List<Text>> = [
  ["i", "I", "İ", "ı", "i\u{307}", "I\u{200d}\u{307}", "ı\u{307}", "İ\u{307}"],
  ["e", "E"],
  ["z", "Z"],
  ["ss", "SS", "ß", "ẞ"],
  ["í", "Í", "ı\u{301}", "İ\u{301}"],
  ["į", "Į", "ı\u{328}", "İ\u{328}", "į\u{307}"],
  ["í\u{307}", "I\u{301}\u{307}"],
  ["é", "É", "e\u{301}", "E\u{200b}\u{301}"],
  ["ż", "Ż", "z\u{307}"],
  ["ệ", "Ê\u{323}", "e\u{302}\u{34f}\u{323}"],
]

// Expects the names to be refused as a repeat just if they're the same, as towns and as columns.
// The rows after them let the quick reader use its windows.
fn check_repeat(first: Str, second: Str, is_same: Bool) {
  others = List.filled_by(12, town => "t{town},1,1,1\n").join("")
  towns = refusal("town,a,b,ok\n{first},1,1,1\n{second},0,0,0\n{others}")
  columns = refusal("town,{first},{second},ok\n{others}")
  if is_same {
    expect towns.starts_with("3: two towns") and columns.starts_with("1: two columns")
  } else {
    expect towns == "accepted" and columns == "accepted"
  }
}

// A name is words, and a word is positions in `spellings`.
fn random_words(edit rng: random.Rng, is_ascii: Bool) -> List<List<Int>> {
  letter_count = if is_ascii { 4 } else { spellings.size }
  List.filled_by(
    1 + rng.below(3),
    _ => List.filled_by(1 + rng.below(2), _ => rng.below(letter_count)),
  )
}

fn one_way(edit rng: random.Rng, ways: [Text], is_ascii: Bool) -> Text {
  one_of(edit rng, if is_ascii { ways[..2] } else { ways })
}

fn spelled(edit rng: random.Rng, words: [List<Int>], is_ascii: Bool) -> Text {
  spaces: List<Text> = [" ", "   ", "\u{a0}", "\t", " \u{200b} ", "\u{3000}\u{2028}"]
  invisible: List<Text> = ["", "", "\u{200b}", "\u{ad}", "\u{feff}", "\u{fe0f}", "\u{e0041}"]
  var name = ""
  for at, word in words {
    name.add(one_way(edit rng, invisible, is_ascii))
    if at > 0 or rng.chance(0.2) { name.add(one_way(edit rng, spaces, is_ascii)) }
    for letter in word {
      name.add(one_way(edit rng, spellings[letter], is_ascii))
      name.add(one_way(edit rng, invisible, is_ascii))
    }
  }

  if rng.chance(0.2) { name.add(one_way(edit rng, spaces, is_ascii)) }
  name + one_way(edit rng, invisible, is_ascii)
}

test "two towns have one name, whichever way each is read" {
  (first, second) = each(
    ("Ash Vale 1", "aSH vALE 1"),
    ("Ash", " \u{a0}ASH"),
    ("\"Ash\"", "ash"),
    ("k", "\u{212a}"),
    ("é", "E\u{301}"),
  )
  check_repeat(first, second, is_same: true)
}

test "two names are a repeat just if they have the same words, however they're spelled" (
  seed: u64,
) {
  var rng = random.new(seed)
  for _ in 0..20 {
    is_ascii = rng.chance(0.5)
    words = random_words(edit rng, is_ascii)
    var other = copy words
    match rng.below(4) {
      0 => other[0][0] = rng.below(spellings.size)
      1 => other = [words.flat_map(word => copy word)]
      else => {}
    }

    second = spelled(edit rng, other, is_ascii: rng.chance(0.5))
    check_repeat(spelled(edit rng, words, is_ascii), second, is_same: words == other)
  }
}

test "no invisible character, kind of space or change of case makes a new name" {
  for code in 0..=0x10ffff {
    c = Char.of(u32(code)) else continue
    if unicode.is_default_ignorable(c) { check_repeat("New Ash", "Ne{c}w Ash", is_same: true) }
    if c.is_space() and c is not '\n' | '\r' { check_repeat("New Ash", "New{c}Ash", is_same: true) }
    if unicode.upper_char(c) != c { check_repeat("x{c}", unicode.upper("x{c}"), is_same: true) }
  }
}

// The quick reader relies on this to hash a simple name without making its key.
test "the key of a printable ASCII name is its lower case, with single spaces" {
  for byte in ' '..='~' {
    name = "a{Char(u8(byte))}{Char(u8(byte))}b"
    expect key(name) == name.lower_ascii().replace("  ", " ")
  }
}
