import random

const header = "sponsor,category,reads,per_episode,per_month\n"

test "episodes are put in date order, and a tie keeps the file's order" {
  episodes =
    parse_episodes("episode,date\nc,2028-01-01\nb,2027-05-02\nz,2027-05-01\na,2027-05-02\n")
  expect Season.new(episodes, []).episodes.map(episode => episode.name) == ["z", "b", "a", "c"]
}

test "every listed episode is read, with its name and its date" (dates: List<time.Date>) {
  listed = List.filled_by(dates.size, at => Episode { name: "Part {at}", date: dates[at] })
  rows = listed.map(episode => "{episode.date},{episode.name}\n")
  expect parse_episodes("date,episode\n" + rows.join("")) == listed
}

data Limits { reads: Count, per_episode: Count, per_month: Count }

test "every contract is read, whatever the columns' order" (limits: List<Limits>, seed: u64) {
  var listed = List<Contract>()
  var rows: List<List<Text>> = [["sponsor", "category", "reads", "per_episode", "per_month", "fee"]]
  for at, Limits { reads, per_episode, per_month } in limits {
    (sponsor, category) = ("Shop {at}", "kind {at % 3}")
    listed.push(Contract { sponsor, category, reads, per_episode, per_month })
    rows.push([sponsor, category, "{reads}", "{per_episode}", "{per_month}", "77"])
  }

  var rng = random.new(seed), order = List.filled_by(6, column => column)
  rng.shuffle(edit order)
  lines = rows.map(row => order.map(column => row[column]).join(","))
  expect parse_contracts(lines.join("\n")) == listed
}

test "reads what a spreadsheet exports" {
  text = "\u{feff}Notes,Per Month,Per episode,Reads,Category,Sponsor\r\n"
    + "call Jo,4,1, 10 ,Meal  Kits,\"Acme, Inc.\"\r\n,,,,,\r\n"
  expect parse_contracts(text) == [
    Contract {
      sponsor: "Acme, Inc.",
      category: "meal kits",
      reads: 10,
      per_episode: 1,
      per_month: 4,
    },
  ]
}

test "other columns are ignored, even if two have one name" {
  expect parse_episodes("episode,Guest,date,Guest\n1,Jo,2027-02-01,Sam")
    == parse_episodes("episode,date\n1,2027-02-01")
}

type Heading = guest | notes | unnamed | date

test "an added column only matters if it repeats one that's read" (added: List<(u8, Heading)>) {
  var columns: List<(Text, Text)> = [("episode", "1"), ("date", "2027-02-01")]
  for (place, heading) in added {
    name = if heading is :unnamed { "" } else { heading.name.upper_ascii() }
    columns.insert(Int(place) % (columns.size + 1), (name, "2028-03-04"))
  }

  text = "{columns.map(column => column.0).join(",")}\n{columns.map(column => column.1).join(",")}"
  if added.any(column => column.1 is :date) {
    expect parse_episodes(text) fails Problem { line: 1, .. }
  } else {
    expect parse_episodes(text) == parse_episodes("episode,date\n1,2027-02-01")
  }
}

test "a category is the same however it's typed" {
  expect name_key(each("CAFÉ  bar", " cafe\u{301}\u{a0}Bar")) == "café bar"
}

test "a character that can't be seen doesn't make another category" {
  pasted = each("Beds\u{200b}", "\u{feff}beds", "be\u{ad}ds", "beds \u{2060}")
  expect parse_contracts("{header}Acme,{pasted},1,1,1")[0].category == "beds"
}

test "a character that can't be seen doesn't make another sponsor or episode" {
  expect parse_contracts("{header}Acme,beds,2,1,1\nAcme\u{200b},food,2,1,1") fails Problem {
    line: 3,
    message: "the sponsor \"Acme\u{200b}\" is already on line 2",
  }

  expect parse_episodes("episode,date\n1,2027-01-04\n1\u{200b},2027-01-04") fails Problem {
    line: 3,
    message: "the episode \"1\u{200b}\" is already on line 2",
  }
}

test "a name that can't be seen is blank" {
  name = each("\u{200b}", "\u{feff}")
  (row, column) = each(("{name},beds,1,1,1", "sponsor"), ("Acme,{name},1,1,1", "category"))
  expect parse_contracts(header + row) fails Problem { line: 2, message: "the {column} is blank" }
}

test "names that read differently are different" {
  (one, other) =
    each(("café", "cafe"), ("S1", "S2"), ("a b", "ab"), ("A&B", "A+B"), ("寝具", "食品"))
  contracts = parse_contracts("{header}{one},{one},1,1,1\n{other},{other},1,1,1")
  expect contracts[0].category != contracts[1].category
}

test "a mistake in the episode list is reported with its line" {
  (text, line, message) = each(
    ("", 1, `the header has no "episode" column`),
    ("episode,day\n", 1, `the header has no "date" column`),
    ("episode,date,Date\n", 1, `the header has more than one "date" column`),
    ("episode,date\n \n1\n", 3, "a row has a different number of cells than the header"),
    ("episode,date\n1,2027-02-01,x", 2, "a row has a different number of cells than the header"),
    ("episode,date\n1,2027-02-30\n", 2, `"2027-02-30" isn't a date such as 2027-03-01`),
    ("episode,date\n ,2027-02-01\n", 2, "the episode is blank"),
    ("episode,date\nA,2027-02-01\n\na,2027-02-08\n", 4, `the episode "a" is already on line 2`),
    (
      "episode,date\n\"a\nb\",2027-02-01\n",
      2,
      "the episode has a control character or a damaged one",
    ),
    ("episode,date\n\"a,2027-02-01\n", 2, "a quote isn't closed"),
  )
  expect parse_episodes(text) fails Problem { line, message }
}

test "a mistake in the contracts is reported with its line" {
  (rows, line, message) = each(
    ("Acme,,1,1,1", 2, "the category is blank"),
    ("Acme,a,1,1,1\nACME,b,1,1,1", 3, `the sponsor "ACME" is already on line 2`),
    ("Acme,a,-1,1,1", 2, `reads has to be a whole number, 0 or more, but it's "-1"`),
    ("Acme,a,1,1.5,1", 2, `per_episode has to be a whole number, 0 or more, but it's "1.5"`),
    ("Acme,a,1,1,", 2, `per_month has to be a whole number, 0 or more, but it's ""`),
  )
  expect parse_contracts(header + rows) fails Problem { line, message }
}
