// The call and the tally side by side, with a line from each figure to where it ended up.
import icons { Icon }
import ../ballots { Count }
import ../contest { Contest }
import ../diagnosis { Finding }
import ../precinct { Figures, Precinct, Source }

pub view Comparison(race: Contest, place: Precinct, is_locked: Bool, on.enter: Source) {
  <div class="comparison">
    <Paper
      race={race}
      place={place}
      is_locked={is_locked}
      source={:phoned}
      on.enter={on.enter(:phoned)}
    />
    <Threads figures={place.figures} rows={race.candidates.size} seats={race.seats}/>
    <Paper
      race={race}
      place={place}
      is_locked={is_locked}
      source={:tally}
      on.enter={on.enter(:tally)}
    />
  </div>
}

view Paper(race: Contest, place: Precinct, is_locked: Bool, source: Source, on.enter) {
  figures = place.figures
  verb = if figures.votes(source) is none { "Enter" } else { "Amend" }

  <section class="paper paper-{source.name}">
    <header>
      <Icon name={if source == :phoned { icons.phone } else { icons.signature }}/>
      <h3>{source.title}</h3>
      if not is_locked {
        <button
          class="small"
          class.ghost={verb == "Amend"}
          aria-label="{verb} the {source.noun}"
          on.click={on.enter()}
        >
          {verb}
        </button>
      }
    </header>
    if figures.votes(source) is some(votes) {
      <dl>
        for row, count in votes key row {
          <div>
            <dt>{race.candidates[row]}</dt>
            <Figure count={count} other={figures.votes(source.other())?.get(row)}/>
          </div>
        }
        <div class="sum" class.over={figures.excess(source, race.seats) > 0}>
          <dt>"Total votes"</dt>
          <dd>"{ballots.total(votes)}"</dd>
        </div>
      </dl>
    } else {
      <p class="muted">"Not entered yet"</p>
    }
  </section>
}

// A count, with a mark on each digit that isn't the same in the other source.
view Figure(count: Count, other: Count?) {
  digits = "{count}"
  theirs = "{other else count}"

  <dd>
    for at, digit in digits.bytes key at {
      if theirs.size == digits.size and theirs[at] == digit {
        "{Char(digit)}"
      } else {
        <mark>"{Char(digit)}"</mark>
      }
    }
  </dd>
}

type Link = same | moved | changed
data Thread { phoned_row: Int, tally_row: Int, link: Link }

// Each row is 10 units high in the drawing, which the style sheet stretches to fit the papers.
view Threads(figures: Figures, rows: Size, seats: Size) {
  <svg
    class="threads"
    viewBox="0 0 100 {rows * 10}"
    preserveAspectRatio="none"
    style.--rows={rows}
    aria-hidden="true"
  >
    for at, thread in threads(figures, seats) key at {
      (from, to) = (thread.phoned_row * 10 + 5, thread.tally_row * 10 + 5)
      <path class="thread-{thread.link.name}" d="M0 {from} C50 {from} 50 {to} 100 {to}"/>
    }
  </svg>
}

fn threads(figures: Figures, seats: Size) -> List<Thread> {
  (some(phoned), some(tally)) = (figures.phoned, figures.tally) else return []
  var found = diagnosis.diagnose(figures, seats).findings.flat_map(moves)
  for row, count in phoned {
    if found.any(thread => thread.phoned_row == row or thread.tally_row == row) { continue }
    link: Link = if count == tally[row] { :same } else { :changed }
    found.push(Thread { phoned_row: row, tally_row: row, link })
  }

  found
}

fn moves(finding: Finding) -> List<Thread> {
  match finding {
    :swapped(upper, lower) => [move(upper, lower), move(lower, upper)]
    :shifted(shift) => List.filled_by(shift.last - shift.first + 1, at => {
      move(shift.first + at + shift.step, shift.first + at)
    })
    else => []
  }
}

fn move(phoned_row: Int, tally_row: Int) -> Thread {
  Thread { phoned_row, tally_row, link: :moved }
}
