import ./fixtures { Terms, contract_rows, season_of }

const header = "| episode | date | pre-roll | mid-roll | post-roll |\n"

fn problems_in(text: Str) -> List<Text> {
  season = season_of(
    ["2027-02-15", "2027-02-22", "2027-03-01"],
    ["Acme,beds,1,1,1", "Doze,beds,1,1,1", "Kale,food,3,1,1", `"A|B, Inc.",law,1,1,1`],
  )
  recheck(season, text).map(problem => "{problem.line}: {problem.message}")
}

test "a plan passes however it's spaced, ordered or capitalized" {
  text = "\u{feff}# mine\r\n\r\n|Episode|DATE|pre-roll|mid-roll|post-roll\r\n"
    + "  |3|2027-03-01|doze||a\\|b,  inc.\r\n\t# Kale asked for this one\n|1|2027-02-15|\tKALE|Acme||"
  expect problems_in(text) == []
}

test "each broken rule is named with its line" {
  rows = """
    | 1 | 2027-02-15 | Acme | Kale | Kale |
    # A comment is a line too.
    | 2 | 2027-02-22 | Doze |      |      |
    | 3 | 2027-03-01 | Kale |      | Doze |
    """
  expect problems_in(header + rows) == [
    "2: Kale in the post-roll is over its cap of 1 read an episode",
    "2: Kale in the post-roll is over its cap of 1 read a month, in 2027-02",
    "4: Doze in the pre-roll is too close to its beds competitor Acme on line 2",
    "5: Doze in the post-roll is over its contract of 1 read",
  ]
}

test "a slot can't take a second read, in its cell or in a second row" {
  expect problems_in(header + "|1|2027-02-15|Acme, Kale|||")
    == ["2: Kale in the pre-roll shares the slot with Acme on line 2"]
  expect problems_in(header + "|1|2027-02-15|Acme|||\n|1|2027-02-15|Kale|||")
    == ["3: Kale in the pre-roll shares the slot with Acme on line 2"]
}

test "moving a row doesn't move its episode" {
  expect problems_in(header + "|1|2027-02-15|Acme|||\n|3|2027-03-01||||\n|2|2027-02-22|Doze|||")
    == ["4: Doze in the pre-roll is too close to its beds competitor Acme on line 2"]
}

test "a line that can't be understood is never skipped" {
  (row, expected) = each(
    ("1|2027-02-15|Acme|||", "a row starts with |, and a comment with #"),
    ("|1|2027-02-15|Acme||", "a row has 5 cells, but this has 4"),
    ("|1|2027-02-15|Acme|||Doze", "a row has 5 cells, but this has 6"),
    ("|9|2027-02-15||||", `"9" isn't in the episode list`),
    ("|1|2027-03-15||||", `the episode list dates "1" 2027-02-15, not "2027-03-15"`),
    ("|1|2027-02-15|Acme Doze|||", `"Acme Doze" has no contract`),
    ("|1|2027-02-15|,|||", `"," has no contract`),
    ("# caf\u{fffd}", "this isn't valid UTF-8, or has a damaged character"),
    ("# note\r|1|2027-02-15|Acme|Doze||", "this has a control character"),
  )
  expect problems_in(header + row) == ["2: {expected}"]
}

test "no character that could hide a row or turn it around gets through" {
  mark = each("\u{0}", "\u{8}", "\u{b}", "\u{c}", "\u{1b}", "\u{85}", "\u{2028}", "\u{202e}")
  line = each("{mark}", "# note{mark}|1|2027-02-15|Acme|Doze||", "|1|2027-02-15|Acme|||{mark}")
  expect problems_in(header + line) == ["2: this has a control character"]
}

test "the header can't be dropped or rearranged" {
  text = each(
    "",
    "|1|2027-02-15||||",
    "|episode|date|mid-roll|pre-roll|post-roll|",
    "|episode|date|pre-roll|mid-roll|",
    "|episode|date|pre-roll|mid-roll|post-roll|Acme|",
  )
  expect problems_in(text)
    == ["1: the table has to start with | episode | date | pre-roll | mid-roll | post-roll |"]
}

test "a mistake in one cell doesn't hide a broken rule in another" {
  expect problems_in(header + "|1|2027-02-15|Acme|Kael|Doze|\n|x|") == [
    `2: "Kael" has no contract`,
    "2: Doze in the post-roll is too close to its beds competitor Acme on line 2",
    "3: a row has 5 cells, but this has 1",
  ]
}

test "damaged text doesn't crash the recheck" (position: u8, inserted: Text) {
  text = header + "|1|2027-02-15|Acme|Kale, Doze|A\\|B, Inc.|\n"
  at = Int(position) % text.size
  _ = problems_in(text[..at] + inserted + text[at..])
}

test "a read that's written twice counts twice" {
  (rows, line) =
    each(("|1|2027-02-15|Acme, Acme|||", 2), ("|1|2027-02-15|Acme|||\n|1|2027-02-15|Acme|||", 3))
  expect problems_in(header + rows) == [
    "{line}: Acme in the pre-roll shares the slot with Acme on line 2",
    "{line}: Acme in the pre-roll is over its cap of 1 read an episode",
    "{line}: Acme in the pre-roll is over its cap of 1 read a month, in 2027-02",
    "{line}: Acme in the pre-roll is over its contract of 1 read",
  ]
}

test "every name in a cell counts, however many there are" {
  expect problems_in(header + "|1|2027-02-15|Acme, Kale, Doze|||") == [
    "2: Kale in the pre-roll shares the slot with Acme on line 2",
    "2: Doze in the pre-roll shares the slot with Acme on line 2",
    "2: Doze in the pre-roll is too close to its beds competitor Acme on line 2",
  ]

  expect problems_in(header + "|1|2027-02-15|Acme, Kale, Kael|||")
    == [`2: "Acme, Kale, Kael" has no contract`]
}

// The rest of this file is a plain model of the recheck. It's given what a plan means and not its
// text, and it shares no code with the parser or the rules.

// With so few dates, episodes often tie, share a month, or share a month's name but not its year.
table Day       | date: Str {
  february      | "2027-02-01"
  end_of_month  | "2027-02-28"
  march         | "2027-03-01"
  next_february | "2028-02-01"
}

type Pick = Size where it < 4  // an episode or a sponsor

// A cell holds the first `size` of its sponsors. A generated list this deep rarely has three items.
data Cell { sponsors: [Pick; 4] = [0; 4], size: CellSize = 0 }
type CellSize = Size where it <= 4

fn Cell.named(self) -> [Pick] { @sponsors[..@size] }

type Line = row(Pick, [Cell; 3]) | one_read(Pick, Pick) | row_again | comment | blank
type Lines = List<Line> where it.size <= 10

data Written { line: Int, episode: Pick, slot: Str, sponsor: Pick }

const slots: [Str; 3] = ["pre-roll", "mid-roll", "post-roll"]

// How many episodes air before this one.
fn place(days: [Day], episode: Pick) -> Int {
  days.count(day => day.date < days[episode].date)
    + days[..episode].count(day => day == days[episode])
}

fn model_problems(days: [Day], terms: [Terms], reads: [Written]) -> List<Text> {
  var problems = List<Text>()
  for at, read in reads {
    (above, its, month) = (reads[..at], terms[read.sponsor], days[read.episode].date[..7])
    own = above.filter(other => other.sponsor == read.sponsor)
    blame = "{read.line}: S{read.sponsor} in the {read.slot}"
    if above.first_where(other => other.episode == read.episode and other.slot == read.slot)
        is some(other) {
      problems.push("{blame} shares the slot with S{other.sponsor} on line {other.line}")
    }

    if own.count(other => other.episode == read.episode) >= its.per_episode {
      problems.push("{blame} is over its cap of {its.per_episode.with_noun("read")} an episode")
    }

    if own.count(other => days[other.episode].date.starts_with(month)) >= its.per_month {
      cap = its.per_month.with_noun("read")
      problems.push("{blame} is over its cap of {cap} a month, in {month}")
    }

    if own.size >= its.reads {
      problems.push("{blame} is over its contract of {its.reads.with_noun("read")}")
    }

    rival = above.first_where(
      other => other.sponsor != read.sponsor
        and terms[other.sponsor].category == its.category
        and (place(days, other.episode) - place(days, read.episode)).abs() < 2
    )
    if rival is some(other) {
      named = "{its.category.name} competitor S{other.sponsor}"
      problems.push("{blame} is too close to its {named} on line {other.line}")
    }
  }

  problems
}

test "the recheck agrees with a plain model, line by line" (
  days: [Day; 4],
  terms: [Terms; 4],
  comments_on_top: Pick,
  lines: Lines,
  has_crlf: Bool,
) {
  var text: List<Text> = List.filled(comments_on_top, "# |1|2027-02-01|S0|S0|S0|")
  text.push(header.trim_end())
  var reads = List<Written>(), row: (Pick, [Cell; 3]) = (0, [Cell {}; 3])
  for line in lines {
    match line {
      :row(episode, cells) => row = (episode, cells)
      :one_read(episode, sponsor) =>
        row = (episode, [Cell {}, Cell { sponsors: [sponsor; 4], size: 1 }, Cell {}])
      :row_again => {}
      :comment | :blank => {
        text.push(if line is :comment { " # S0" } else { "" })
        continue
      }
    }

    (episode, cells) = row
    names = cells.map(cell => cell.named().map(sponsor => "s{sponsor}").join(", "))
    text.push("| {episode + 1} | {days[episode].date} | {names.join(" | ")} |")
    for column, cell in cells {
      for sponsor in cell.named() {
        reads.push(Written { line: text.size, episode, slot: slots[column], sponsor })
      }
    }
  }

  season = season_of(days.map(day => day.date), contract_rows(terms).map(contract => contract[..]))
  problems = recheck(season, text.join(if has_crlf { "\r\n" } else { "\n" }))
  expect problems.map(problem => "{problem.line}: {problem.message}")
    == model_problems(days, terms, reads)
}
