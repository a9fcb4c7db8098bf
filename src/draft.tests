import csv
import ./fixtures { Terms, Weeks, generated_season, weekly_season }
import ./recheck { recheck }
import ./season { Problem, parse_contracts, parse_episodes }
import ./table { parse_table }

test "a draft has the table, the contracts and what didn't fit" {
  expect first_draft(weekly_season(2, ["Acme,Beds,5,1,4", "Kale & Co.,food,1,1,1"])) == """
    # Put one sponsor in a slot, or leave it blank. A line that starts with # is a comment.
    # When you close the editor, the plan is rechecked, and saved if it keeps every rule.
    # In the first draft, Acme has 2 of its 5 reads.

    | episode | date       | pre-roll   | mid-roll | post-roll |
    | 1       | 2027-01-04 | Acme       |          |           |
    | 2       | 2027-01-11 | Kale & Co. | Acme     |           |

    # The contracts when this plan was first drafted:
    #   sponsor     category  reads  per episode  per month
    #   Acme        beds          5            1          4
    #   Kale & Co.  food          1            1          1

    """
}

test "an untouched draft passes, with just the planner's reads" (weeks: Weeks, terms: List<Terms>) {
  set_time_limit(120s)  // Most of these seasons are oversold, so the search runs to its end.
  season = generated_season(weeks, terms)
  draft = first_draft(season)
  expect recheck(season, draft) == []
  expect Set.of(parse_table(season, draft).reads) == Set.of(fill_season(season))
}

fn expect_round_trip(name: Str) {
  var writer = csv.Writer.for_programs(',')
  writer.write_cell(name)
  cell = writer.take_text().trim_end()
  season = Season.new(
    parse_episodes("episode,date\n{cell},2027-01-04"),
    parse_contracts("sponsor,category,reads,per_episode,per_month\n{cell},{cell},4,3,3"),
  )
  draft = first_draft(season)
  expect recheck(season, draft) == []
  expect parse_table(season, draft).reads.size == 3
}

test "a name that looks like the table's own marks comes back unchanged" {
  expect_round_trip(
    each("#12", "a | b", "|", `a\`, `a\|b`, `\\|`, "A, B", "episode", "寝具", "\u{feff}a")
  )
}

test "so does any other name that the inputs allow" (name: Text) {
  if not name.is_blank() {
    expect_round_trip(name) catch Problem(_) {}
  }
}

// A soft hyphen, joiners, a filler, zero-width spaces, a variation selector and a tag.
const invisible_chars: List<Char> =
  "\u{ad}\u{34f}\u{200c}\u{200d}\u{2060}\u{3164}\u{200b}\u{feff}\u{fe0f}\u{e0020}".char_list()

// Each mark is a place in the text, and the invisible character that goes there.
fn with_marks(text: Str, marks: [(u8, u8)]) -> Text {
  var chars = text.char_list()
  for (place, mark) in marks {
    chars.insert(Int(place) % (chars.size + 1), invisible_chars[Int(mark) % invisible_chars.size])
  }

  chars.map(c => "{c}").join("")
}

// What's made of these two episodes, two sponsors and a category, and of a plan that uses them.
fn outcome(listed: [Text], typed: [Text]) -> Text {
  season = Season.new(
    parse_episodes("episode,date\n{listed[0]},2027-01-04\n{listed[1]},2027-01-11"),
    parse_contracts(
      "sponsor,category,reads,per_episode,per_month\n{listed[2]},a b,1,1,1\n{listed[3]},{listed[4]},1,1,1"
    ),
  ) catch Problem(problem) {
    return "refused on line {problem.line}"
  }

  plan = "|episode|date|pre-roll|mid-roll|post-roll|\n"
    + "|{typed[0]}|2027-01-04|{typed[2]}|||\n|{typed[1]}|2027-01-11|{typed[3]}|||"
  "{parse_table(season, plan).reads}, {recheck(season, plan).map(problem => problem.line)}"
}

test "names that look the same are treated the same" (
  listed: List<(u8, u8)>,
  typed: List<(u8, u8)>,
) {
  episode = each("two", "one", " ")
  sponsor = each("Doze", "Café Co", " ")
  category = each("food", "a b", " ")
  names: List<Text> = ["one", episode, "Café Co", sponsor, category]
  marked = each(0..5)
  var in_files = copy names, in_plan = copy names
  in_files[marked] = with_marks(names[marked], listed)
  in_plan[marked] = with_marks(names[marked], typed)
  expect outcome(in_files, in_plan) == outcome(names, names)
}
