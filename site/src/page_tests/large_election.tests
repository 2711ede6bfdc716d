// A large county's whole night has to fit in what a real browser will keep.
import test_tabs { css, open_tab }
import ../backup
import ../ballots { Votes }
import ../contest { Contest }
import ../election { Election }
import ../fixtures { because }
import ../precinct { Sheet, Source }
import ../submission { Part, Submission }
import ./steps { amend, open_file, paste_rows, problems, settle }

const reason = "Called the precinct judge, who read the signed tally back to us."

// Every precinct but the last is settled in each contest, and that one in all but the first.
fn nearly_settled() -> Election {
  names = List.filled_by(200, n => "Township Precinct {n + 1}")
  candidates: List<Text> = ["Maya Okafor", "Tom Lindqvist", "Ruth Delgado", "Sam Whitlock"]
  plans = List.filled_by(12, n => Contest("District {n + 1}", candidates, 1, names))
  var night = Election(plans[0])
  for plan in plans[1..] { night.add_contest(plan, because("")) }

  votes: Votes = [1400, 1300, 1200, 1100]
  parts = Map.of(plans, plan => (plan.title, Part { candidates, sheet: Sheet { votes } }))
  for source in Source.all {
    night.enter(
      names.map(name => Submission { name, update: :sheet(source, parts, 5000) }),
      because(""),
    )
  }

  for at, plan in plans {
    for name in names[..if at == 0 { 199 } else { 200 }] {
      night.settle(plan.title, name, :tally, because(reason))
    }
  }

  night
}

test "200 precincts and 12 contests, all settled and recounted, are there after a reload"
    with test_tabs {
  set_time_limit(180s)
  tab = open_tab("/?screen=contest")

  // Asking about the layout moves the test to Chromium, whose storage has a limit.
  expect not tab.overflows_horizontally(css("html"))
  open_file(tab, "night.json", backup.write(nearly_settled()).bytes)
  settle(tab, "Township Precinct 200", "Tally figures", reason)

  rows = List.filled_by(200, n => "Township Precinct {n + 1},5005")
  paste_rows(tab, "")
  tab.paste("Rows", "Precinct,Ballots cast\n{rows.join("\n")}")
  tab.type("Reason for the change", "Poll books recounted")
  tab.click("Enter 200 rows")
  amend(tab, "ballots cast", "Ballots cast", "9999999", "Poll book recounted again")

  tab.reload()
  expect tab.is_visible("9,999,999 ballots cast")
  expect tab.is_visible("Ballots cast: 5,005 → 9,999,999")
  tab.click("Overview")
  expect problems(tab).is_empty() and tab.count(css(".group-done a")) == 2400
  expect tab.texts(css("tbody .badge")) == List.filled(12, Text("All precincts settled"))
  expect tab.texts(css("tbody tr > :nth-child(3)"))
    == List.filled(12, Text("Maya Okafor leads Tom Lindqvist by 20,000"))
}
