import ../ballots { Votes }
import ../fixtures { because, sheet }
import ../precinct

type Few = Int where 0 <= it <= 3
type Row = Int where 0 <= it <= 1
type Name = ann | bo | cy
type Act = call([Few; 2]) | sign([Few; 2]) | settle | reopen | rename(Row, Name)
type Acts = List<Act> where it.size <= 20

fn play(edit race: Contest, act: Act) {
  stamp = because("Checked")
  match act {
    :call(counts) | :sign(counts) => {
      votes: Votes = counts.map(count => count)
      source: precinct.Source = if act is :call(_) { :phoned } else { :tally }
      race.enter("Mill", sheet(source, votes, cast: 9), stamp)
    }
    :settle => race.settle("Mill", :tally, stamp)
    :reopen => race.reopen("Mill", stamp)
    :rename(row, name) => race.rename_candidate(row, name.name, stamp)
  }
}

test "a later printout of the log begins with every earlier one, word for word" (acts: Acts) {
  var race = Contest("Mayor", ["ann", "bo"], 1, ["Mill"])
  var printed = List<Line>()
  for act in acts {
    play(edit race, act) catch _ {}
    reprinted = lines_for(race, narration.corrections(race.log))
    expect reprinted[..printed.size] == printed
    printed = reprinted
  }
}
