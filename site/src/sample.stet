// An invented election night, partway through, with one of each kind of mistake in it.
import time
import ./agreement
import ./ballots { Count, Votes }
import ./contest { Contest }
import ./election { Election }
import ./log { Stamp }
import ./precinct { Batch, Sheet }

table Polls  | title: Text    | cast: Count | phoned: Votes      | tally: Votes? {
  cedar      | "Cedar Flats"  | 544         | [231, 226, 38, 7]  | [231, 262, 38, 7]
  courthouse | "Courthouse"   | 881         | [412, 388, 61, 14] | [412, 388, 61, 14]
  depot      | "Depot Street" | 571         | [276, 240, 40, 10] | [276, 240, 40, 10]
  fire       | "Fire Station" | 580         | [267, 251, 74, 11] | [267, 251, 47, 11]
  grange     | "Grange Hall"  | 486         | [198, 243, 32, 9]  | [198, 243, 32, 9]
  lakeview   | "Lakeview"     | 709         | [305, 298, 49, 15] | [305, 298, 49, 50]
  millbrook  | "Millbrook"    | 693         | [342, 289, 44, 12] | [289, 342, 44, 12]
  north      | "North Ridge"  | 310         | [133, 149, 21, 4]  | none
  orchard    | "Orchard Park" | 478         | [221, 208, 35, 8]  | [262, 252, 41, 9]
  quarry     | "Quarry Road"  | 147         | [0, 58, 71, 12]    | [58, 71, 12, 3]
  riverside  | "Riverside"    | 761         | [420, 367, 60, 17] | [356, 331, 52, 15]
  union      | "Union School" | 439         | [187, 215, 27, 5]  | [187, 215, 27, 5]
}

fn batches_at(polls: Polls) -> List<Batch> {
  match polls {
    :orchard => [Batch { name: "Early voting", votes: [41, 44, 6, 1] }]
    :riverside => [
      Batch { name: "Early voting", votes: [78, 59, 11, 4] },
      Batch { name: "Mail", votes: [64, 36, 8, 2] },
    ]
    else => []
  }
}

pub fn night() -> Election {
  race = play_out() catch _ { panic("the sample keeps the rules") }
  Election(race)
}

fn play_out() -> Contest {
  candidates: List<Text> = ["Maya Okafor", "Tom Lindqvist", "Ruth Delgado", "Sam Whitlock"]
  var race = Contest("Alder County Sheriff", candidates, 1, Polls.all.map(polls => polls.title))
  close = time.parse("2026-11-04T02:00:00Z") else panic("that's a time")

  for at, polls in Polls.all {
    stamp = Stamp { at: close + 30m + 4m * at, by: "JM" }
    race.enter(polls.title, :sheet(:phoned, Sheet { votes: polls.phoned }, polls.cast), stamp)
  }

  for at, polls in Polls.all {
    votes = polls.tally else continue
    stamp = Stamp { at: close + 3h + 4m * at, by: "RP" }
    race.enter(
      polls.title,
      :sheet(:tally, Sheet { votes, batches: batches_at(polls) }, none),
      stamp,
    )
  }

  agreed = Stamp { at: close + 4h, by: "RP", reason: agreement.reason }
  race.settle("Courthouse", :tally, agreed)
  race.settle("Grange Hall", :tally, agreed)
  called_back = "Called the precinct judge, who read back 47 for Delgado. We had written 74."
  race.settle("Fire Station", :tally, Stamp { at: close + 4h + 9m, by: "JM", reason: called_back })
  race
}
