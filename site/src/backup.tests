import ./fixtures { report }

test "a backup is refused if its names can't be told apart, or its log has the wrong rows" {
  var race = Contest("Mayor", ["Ann", "Bo"], 1, ["Mill", "Dam"])
  report(edit race, "Mill", [61, 30], [16, 30])
  saved = write(race)
  expect read(saved) == race
  expect read(saved.replace("Dam", "MILL")) is none
  expect read(saved.replace("Bo", "ann")) is none

  (figures, some(entries)) = saved.cut_text(`"log"`) else panic("the log is saved")
  expect read(figures + `"log"` + entries.replace("[16,30]", "[16]")) is none
}
