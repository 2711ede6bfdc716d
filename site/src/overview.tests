import ./ballots { Votes }
import ./fixtures { because, only_part }
import ./precinct { Source }
import ./submission { Submission }

type Few = Int where 0 <= it <= 6
type Place = weir | mill | dam
type Title = sheriff | council | levy
type Sheets = List<(Title, Place, Source, [Few; 2], Bool)> where it.size <= 20

test "the overview agrees with each contest's own desk" (sheets: Sheets) {
  var night = Election(Contest("sheriff", ["Ann", "Bo"], 1, ["weir"]))
  night.add_contest(Contest("council", ["Cy", "Di"], 1, ["mill", "weir"]), because(""))
  night.add_contest(Contest("levy", ["Yes", "No"], 1, ["mill"]), because(""))
  for title in ["levy", "sheriff"] { night.add_precinct(title, "dam", because("")) }

  for (title, place, source, counts, settles) in sheets {
    votes: Votes = counts.map(count => count)
    parts = only_part(night.contests[Int(title)], votes)
    given = Submission { name: place.name, update: :sheet(source, parts, 10) }
    night.enter([given], because("Misread")) catch _ { continue }
    if settles {
      night.settle(title.name, place.name, :tally, because("Signed")) catch _ {}
    }
  }

  found = jobs(night)
  expect found.map(job => job.name) == ["weir", "mill", "dam"]
  for job in found {
    in_group = Priority.all.map(
      priority => night.contests
        .filter(
          race => ranking.worklist(race).any(it => it.name == job.name and it.priority == priority)
        )
        .map(race => race.title)
    )
    expect in_group.find_where(titles => not titles.is_empty()) == Int(job.priority)
    expect job.titles == in_group[Int(job.priority)]
  }

  by_urgency =
    night.contests.sorted_by(race => verdict.judge(race, lead.closest(race)) != :in_doubt)
  expect summaries(night).map(it => it.title) == by_urgency.map(race => race.title)
}
