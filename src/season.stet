// What a plan is made from and judged against: the episode list and the sponsors' contracts.
import csv
import time
import unicode

pub type Count = Int where it >= 0

pub data Episode { name: Text, date: time.Date }

pub data Contract {
  sponsor: Text,
  category: Text,  // This is a `name_key`, so that `==` finds competitors.
  reads: Count,
  per_episode: Count,
  per_month: Count,
}

// Other modules refer to an episode or a sponsor by its position in these lists.
pub type Season { pub readonly episodes: List<Episode>, pub readonly contracts: List<Contract> }
  // Neighbors in the list are back-to-back episodes.
  claim every at in 1..@episodes.size { @episodes[at - 1].date <= @episodes[at].date }

pub fn Season.new(episodes: [Episode], contracts: [Contract]) -> Season {
  claim result.has_episodes(episodes) and result.contracts == contracts

  Season { episodes: episodes.sorted_by(episode => episode.date), contracts: copy contracts }
}

// The season has just the listed episodes, each once, and those on one date are in the listed
// order.
pub spec fn Season.has_episodes(self, listed: [Episode]) -> Bool {
  is_permutation(@episodes, listed) and every j in 0..@episodes.size {
    every i in 0..j {
      if @episodes[i].date == @episodes[j].date {
        appears_before(listed, @episodes[i], @episodes[j])
      }
    }
  }
}

// Something that's wrong with a line of a file.
pub data Problem { line: Int, message: Text }

pub spec fn blames(problems: [Problem], line: Int) -> Bool {
  any problem in problems { problem.line == line }
}

// Names are the same if they differ only in case, in spacing, in how an accent was typed, or in
// characters that can't be seen, as in text pasted from a web page.
pub fn name_key(name: Str) -> Text {
  var visible = ""
  for c in name.chars {
    if not unicode.is_default_ignorable(c) { visible.push_char(c) }
  }

  unicode.name_key(unicode.words(visible).join(" "))
}

pub fn parse_episodes(text: Str) -> List<Episode> {
  // A name in a plan can only mean one episode.
  claim if succeeds { result.all_distinct(episode => name_key(episode.name)) }

  var episodes = List<Episode>(), first_lines = Map<Text, Int>()
  for row in parse_rows(text, ["episode", "date"]) {
    invariant episodes.all_distinct(episode => name_key(episode.name))
    invariant every episode in episodes { first_lines.has(name_key(episode.name)) }

    name = row.unique_name("episode", edit first_lines)
    episodes.push(Episode { name, date: row.date("date") })
  }

  episodes
}

pub fn parse_contracts(text: Str) -> List<Contract> {
  // No sponsor has a second contract, whose limits a plan would never be held to.
  claim if succeeds { result.all_distinct(contract => name_key(contract.sponsor)) }

  var contracts = List<Contract>(), first_lines = Map<Text, Int>()
  for row in parse_rows(text, ["sponsor", "category", "reads", "per_episode", "per_month"]) {
    invariant every contract in contracts { first_lines.has(name_key(contract.sponsor)) }

    contracts.push(Contract {
      sponsor: row.unique_name("sponsor", edit first_lines),
      category: name_key(row.name("category")),
      reads: row.count("reads"),
      per_episode: row.count("per_episode"),
      per_month: row.count("per_month"),
    })
  }

  contracts
}

// A CSV row's trimmed cells, by the names of their columns.
type Row { line: Int, cells: Map<Text, Text> }

// Returns the rows under a header that has these columns. Any other columns are ignored.
fn parse_rows(text: Str, columns: [Str]) -> List<Row> {
  var rows = List<Row>()
  {
    // A `named_reader` would refuse a name that's repeated among the ignored columns.
    var reader = csv.reader(text, ',')
    _ = reader.next()
    names = reader.row.map(name => name_key(name).replace(" ", "_"))
    for column in columns {
      count = names.count(name => name == column)
      if count != 1 {
        amount = if count == 0 { "no" } else { "more than one" }
        fail Problem { line: reader.line, message: "the header has {amount} \"{column}\" column" }
      }
    }

    while reader.next() {
      // A spreadsheet exports its empty rows as lines of commas.
      if reader.row.all(cell => cell.is_blank()) { continue }
      if reader.row.size != names.size {
        fail csv.ParseError { line: reader.line, kind: :wrong_cell_count }
      }

      var cells = Map<Text, Text>()
      for at, name in names { cells[name] = unicode.trim(reader.row[at]) }
      rows.push(Row { line: reader.line, cells })
    }
  } catch csv.ParseError(e) {
    fail Problem { line: e.line, message: "{e.kind.message()}" }
  }

  rows
}

fn Row.cell(self, column: Str) -> Str {
  @cells.get(column) else panic("the header was checked for this column")
}

fn Row.problem(self, message: Str) -> Problem { Problem { line: @line, message } }

// A name has to fit on one line of the plan, and come back from the editor as it went in.
fn Row.name(self, column: Str) -> Text {
  name = @cell(column)
  if name_key(name).is_empty() { fail @problem("the {column} is blank") }
  if name.char_list().any(c => c.is_unsafe_to_print() or c == '\u{fffd}') {
    fail @problem("the {column} has a control character or a damaged one")
  }

  name
}

fn Row.unique_name(self, column: Str, edit first_lines: Map<Text, Int>) -> Text {
  name = @name(column)
  key = name_key(name)
  if first_lines.get(key) is some(first) {
    fail @problem("the {column} \"{name}\" is already on line {first}")
  }

  first_lines[key] = @line
  name
}

fn Row.date(self, column: Str) -> time.Date {
  cell = @cell(column)
  time.Date.read(cell) else fail @problem("\"{cell}\" isn't a date such as 2027-03-01")
}

fn Row.count(self, column: Str) -> Count {
  cell = @cell(column)
  if cell.to_int() is some(number) and number >= 0 { return number }
  fail @problem("{column} has to be a whole number, 0 or more, but it's \"{cell}\"")
}
