import ./fixtures { season_of }

const header = "| episode | date | pre-roll | mid-roll | post-roll |\n"

fn problems_in(text: Str) -> List<Text> {
  season = season_of(
    ["2027-02-15", "2027-02-22", "2027-03-01"],
    ["Acme,beds,1,1,1", "Doze,beds,1,1,1", "Kale,food,3,1,1", `"A|B, Inc.",law,1,1,1`],
  )
  recheck(season, text).map(problem => "{problem.line}: {problem.message}")
}

test "a plan passes however it's spaced, ordered or capitalized" {
  text = "\u{feff}# mine\r\n\r\n|Episode|DATE|pre-roll|mid-roll|post-roll\r\n"
    + "  |3|2027-03-01|doze||a\\|b,  inc.\r\n\t# Kale asked for this one\n|1|2027-02-15|\tKALE|Acme||"
  expect problems_in(text) == []
}

test "each broken rule is named with its line" {
  rows = """
    | 1 | 2027-02-15 | Acme | Kale | Kale |
    # A comment is a line too.
    | 2 | 2027-02-22 | Doze |      |      |
    | 3 | 2027-03-01 | Kale |      | Doze |
    """
  expect problems_in(header + rows) == [
    "2: Kale in the post-roll is over its cap of 1 read an episode",
    "2: Kale in the post-roll is over its cap of 1 read a month, in 2027-02",
    "4: Doze in the pre-roll is too close to its beds competitor Acme on line 2",
    "5: Doze in the post-roll is over its contract of 1 read",
  ]
}

test "a slot can't take a second read, in its cell or in a second row" {
  expect problems_in(header + "|1|2027-02-15|Acme, Kale|||")
    == ["2: Kale in the pre-roll shares the slot with Acme on line 2"]
  expect problems_in(header + "|1|2027-02-15|Acme|||\n|1|2027-02-15|Kale|||")
    == ["3: Kale in the pre-roll shares the slot with Acme on line 2"]
}

test "moving a row doesn't move its episode" {
  expect problems_in(header + "|1|2027-02-15|Acme|||\n|3|2027-03-01||||\n|2|2027-02-22|Doze|||")
    == ["4: Doze in the pre-roll is too close to its beds competitor Acme on line 2"]
}

test "a line that can't be understood is never skipped" {
  (row, expected) = each(
    ("1|2027-02-15|Acme|||", "a row starts with |, and a comment with #"),
    ("|1|2027-02-15|Acme||", "a row has 5 cells, but this has 4"),
    ("|1|2027-02-15|Acme|||Doze", "a row has 5 cells, but this has 6"),
    ("|9|2027-02-15||||", `"9" isn't in the episode list`),
    ("|1|2027-03-15||||", `the episode list dates "1" 2027-02-15, not "2027-03-15"`),
    ("|1|2027-02-15|Acme Doze|||", `"Acme Doze" has no contract`),
    ("|1|2027-02-15|,|||", `"," has no contract`),
    ("# caf\u{fffd}", "this isn't valid UTF-8, or has a damaged character"),
    ("# note\r|1|2027-02-15|Acme|Doze||", "this has a control character"),
  )
  expect problems_in(header + row) == ["2: {expected}"]
}

test "the header can't be dropped or rearranged" {
  expect problems_in(each("", "|1|2027-02-15||||", "|episode|date|mid-roll|pre-roll|post-roll|"))
    == ["1: the table has to start with | episode | date | pre-roll | mid-roll | post-roll |"]
}

test "a mistake in one cell doesn't hide a broken rule in another" {
  expect problems_in(header + "|1|2027-02-15|Acme|Kael|Doze|\n|x|") == [
    `2: "Kael" has no contract`,
    "2: Doze in the post-roll is too close to its beds competitor Acme on line 2",
    "3: a row has 5 cells, but this has 1",
  ]
}

test "damaged text doesn't crash the recheck" (position: u8, inserted: Text) {
  text = header + "|1|2027-02-15|Acme|Kale, Doze|A\\|B, Inc.|\n"
  at = Int(position) % text.size
  _ = problems_in(text[..at] + inserted + text[at..])
}
