import ./fixtures { report, three_contests }

test "a backup is refused if its names can't be told apart, or its log has the wrong rows" {
  var race = Contest("Mayor", ["Ann", "Bo"], 1, ["Mill", "Dam"])
  report(edit race, "Mill", [61, 30], [16, 30])
  saved = if each(false, true) { json.encode(race) } else { write(Election(race)) }
  expect read(saved) == Election(race)
  expect read(saved.replace("Dam", "MILL")) is none
  expect read(saved.replace("Bo", "ann")) is none

  (figures, some(entries)) = saved.cut_text(`"log"`) else panic("the log is saved")
  expect read(figures + `"log"` + entries.replace("[16,30]", "[16]")) is none
}

test "a backup is refused if it has a title or a precinct twice, or a precinct in no contest" {
  saved = write(three_contests())
  expect read(saved) == three_contests()
  expect read(saved.replace("Levy", "SHERIFF")) is none
  with_stray = saved.replace(`"poll_book":{`, `"poll_book":{"East":5,`)
  expect json.try_decode<Election>(with_stray) is not none and read(with_stray) is none

  (first, some(rest)) = saved.cut_text("Levy") else panic("Levy is saved")
  respelled =
    rest.replace(`"name":"South"`, `"name":"SOUTH"`).replace(`"South"`, `"SOUTH":null,"South"`)
  twice = first + "Levy" + respelled
  expect json.try_decode<Election>(twice) is not none and read(twice) is none
}
