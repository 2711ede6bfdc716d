// Where a change is drawn when a name is written from right to left. The page's text can't show
// this.
import test_tabs { BrowserTab, css }
import ../backup
import ../contest { Contest }
import ../election { Election }
import ../fixtures { because, sheet }
import ../precinct { Batch }
import ./steps { open_backup, open_election, printed, settle, type_votes }

with test_tabs

const in_history = ".history li > small :not(:has(*))"
const in_log = ".log .change > *"

// Each match is wholly to the left of the next, or on an earlier line.
fn expect_in_order(tab: BrowserTab, selector: Str) {
  boxes = tab.bounding_boxes(css(selector))
  for at in 1..boxes.size {
    (earlier, later) = (boxes[at - 1], boxes[at])
    is_on_left = earlier.x + earlier.width <= later.x + 0.5
    is_above = earlier.y + earlier.height / 2.0 < later.y
    expect is_on_left or is_above
  }
}

test "a change reads from left to right for a name in Arabic or Hebrew" {
  set_time_limit(120s)
  names: List<Text> = ["محمد علي", "דוד לוי", "Ann"]
  tab = open_election(names.join("\n"), "North")
  for (source, votes) in [("phoned figures", [74, 226, 15]), ("signed tally", [47, 262, 51])] {
    tab.click("Enter the {source}")
    tab.type("Ballots cast", "600")
    type_votes(tab, "Votes", votes, names)
    tab.click("Save")
  }

  settle(tab, "North", "Tally figures")
  lines: List<Text> = ["{names[0]}: 74 → 47", "{names[1]}: 226 → 262", "Ann: 15 → 51"]
  expect tab.texts(css(".history li > small"))[0] == lines.join(" · ")
  expect tab.texts(css(in_history))[..4] == [names[0], ": 74", "→ 47", names[1]]
  expect_in_order(tab, in_history)

  expect printed(tab)[1..] == lines
  for is_printing in [false, true] {
    tab.set_printing(is_printing)
    expect tab.texts(css(in_log))[..4] == [names[0], ": 74", "→ 47", names[1]]
    expect_in_order(tab, in_log)
  }

  tab.set_printing(false)
  tab.click("County totals")
  tab.click("Download CSV")
  tab.click("Contest")
  tab.click("Save a backup")
  expect tab.downloads()[0].text().contains("Counted from,{names.join(",")}\r\n")
  expect tab.downloads()[1].text().contains("\"candidates\":[\"{names.join(`","`)}\"]")
}

table Script | name: Text        | is_right_to_left: Bool {
  latin      | "Ann"             | false
  arabic     | "محمد علي"        | true
  hebrew     | "דוד לוי (ב)"     | true
  numbered   | "2 דואר"          | true
  marked     | "Ann\u{200f}"     | false
  overriding | "Ann \u{202e}eeL" | false
}

// Its log has every kind of line, and the candidates and the subtotals all have such a name.
fn contest_in(script: Script) -> Contest {
  (one, other) = (script.name, "{script.name}.")
  var race = Contest("Sheriff", [one, other], 1, ["North"])
  updates = [
    sheet(:phoned, [74, 226], cast: 600),
    sheet(:tally, [47, 262]),
    sheet(:tally, [47, 262], batches: [Batch { name: one, votes: [3, 4] }]),
    sheet(:tally, [47, 262], batches: [Batch { name: other, votes: [3, 4] }]),
    sheet(:tally, [47, 262], batches: [Batch { name: other, votes: [3, 5] }]),
    sheet(:tally, [47, 262], cast: 601),
  ]
  for update in updates { race.enter("North", update, because("Misread")) }

  race.settle("North", :tally, because("Signed"))
  race.reopen("North", because("Queried"))
  race.enter("North", :withdrawal(:phoned), because("Another precinct's"))
  race
}

test "every kind of line reads from left to right, and each name keeps its own direction" {
  set_time_limit(120s)
  script = each(Script.all)
  tab = open_backup(backup.write(Election(contest_in(script))))
  expect_in_order(tab, in_history)

  tab.click("Correction log")
  tab.click("Include the first entry of each call and tally")
  for entry in 1..=9 {
    expect_in_order(tab, ".log tr:nth-child({entry}) .change > *")
  }

  names = tab.texts(css(in_log)).filter(piece => piece.starts_with(script.name))
  expect names.size == 25
  expect tab.texts(css("{in_log}:dir(rtl)")) == if script.is_right_to_left { names } else { [] }
}
