import ./reader { parse, refusal }

test "the separator is found when the names have another one" {
  expect parse(
    "town;roads, rail, bus, tram;worked\nAsh, Kent;yes;yes\nBay, Kent;no;no\n"
  ).conditions == ["roads, rail, bus, tram"]
  expect parse("town,\tmayor,\tworked\nAsh,\tyes,\tyes\n").conditions == ["mayor"]
  expect parse(" \ntown|mayor|worked\nAsh|yes|yes\n").conditions == ["mayor"]
}

test "a mistake is placed rightly when the separator is in doubt" {
  expect refusal("town,a,worked\nAsh,1,1\nBay;0;0\n") == "3: expected 3 cells, but found 1"
  expect refusal("town;a, b, c, d;worked\nAsh, Kent;1;1\nBay, Kent;?;0\n")
    == "3: \"a, b, c, d\" must be yes or no, but is \"?\""
  expect refusal("town\t;a\t;worked\n\"Ash\nVale\";1;1\n")
    == "2: the town's name has a line break, so look for a stray quote"
}
