// Where a change is drawn when a name is written from right to left. The page's text can't show
// this.
import test_tabs { BrowserTab, css, open_tab }
import ./steps { printed, settle, start_contest, type_votes }

with test_tabs

const in_history = ".history li:first-child > small > *"
const in_log = ".log .change > *"

// Each match is wholly to the left of the next, or on an earlier line.
fn expect_in_order(tab: BrowserTab, selector: Str) {
  boxes = tab.bounding_boxes(css(selector))
  for at in 1..boxes.size {
    (earlier, later) = (boxes[at - 1], boxes[at])
    is_on_left = earlier.x + earlier.width <= later.x + 0.5
    is_above = earlier.y + earlier.height / 2.0 < later.y
    expect is_on_left or is_above
  }
}

test "a change reads from left to right for a name in Arabic or Hebrew" {
  names: List<Text> = ["محمد علي", "דוד לוי", "Ann"]
  tab = open_tab("/")
  start_contest(tab, names.join("\n"), "North", title: "Sheriff")
  for (source, votes) in [("phoned figures", [74, 226, 15]), ("signed tally", [47, 262, 51])] {
    tab.click("Enter the {source}")
    tab.type("Ballots cast", "600")
    type_votes(tab, "Votes", votes, names)
    tab.click("Save")
  }

  settle(tab, "North", "Tally figures")
  lines: List<Text> = ["{names[0]}: 74 → 47", "{names[1]}: 226 → 262", "Ann: 15 → 51"]
  expect tab.texts(css(".history li > small"))[0] == lines.join(" · ")
  expect tab.texts(css(in_history))[..4] == [names[0], ": 74", "→ 47", names[1]]
  expect_in_order(tab, in_history)

  expect printed(tab)[1..] == lines
  for is_printing in [false, true] {
    tab.set_printing(is_printing)
    expect tab.texts(css(in_log))[..4] == [names[0], ": 74", "→ 47", names[1]]
    expect_in_order(tab, in_log)
  }

  tab.set_printing(false)
  tab.click("County totals")
  tab.click("Download CSV")
  tab.click("Contest")
  tab.click("Save a backup")
  expect tab.downloads()[0].text().contains("Counted from,{names.join(",")}\r\n")
  expect tab.downloads()[1].text().contains("\"candidates\":[\"{names.join(`","`)}\"]")
}
