// Where to work first, across all of the contests.
import fields
import ./contest { Contest }
import ./election { Election }
import ./lead
import ./ranking { Priority }
import ./verdict { Verdict }

pub data Summary { title: Text, verdict: Verdict, headline: Text, unsettled: Int }
pub Summary is fields.Fields

// A precinct's most urgent group, and the titles of the contests that put it there.
pub data Job { key name: Text, priority: Priority, titles: List<Text> }

// The group that each precinct has in one contest.
data Queue { title: Text, priorities: Map<Text, Priority> }

pub fn summaries(night: Election) -> List<Summary> {
  // No contest drops out of sight, and none comes before one whose lead could change.
  claim every race in night.contests { result.any(it => it.title == race.title) }
  claim result.size == night.contests.size
  claim every at in 1..result.size {
    if result[at].verdict == :in_doubt { result[at - 1].verdict == :in_doubt }
  }

  all = night.contests.map(summary_of)
  all.filter(it => it.verdict == :in_doubt) + all.filter(it => it.verdict != :in_doubt)
}

fn summary_of(race: Contest) -> Summary {
  claim result.title == race.title

  gap = lead.closest(race)
  Summary {
    title: race.title,
    verdict: verdict.judge(race, gap),
    headline: verdict.headline(race, gap),
    unsettled: race.precincts.count(place => not place.is_settled()),
  }
}

// These are in the order that the precincts were first listed.
pub fn jobs(night: Election) -> List<Job> {
  queues = night.contests.map(race => Queue {
    title: race.title,
    priorities: Map.of(ranking.worklist(race), item => (item.name, item.priority)),
  })

  night.poll_book.keys().filter_map(name => job_for(name, queues))
}

fn job_for(name: Text, queues: [Queue]) -> Job? {
  // A precinct is never shown as less urgent than one of its contests has it.
  claim every queue in queues {
    if queue.priorities.get(name) is some(priority) {
      result is some(job)
        and Int(job.priority) <= Int(priority)
        and if job.priority == priority { job.titles.has(queue.title) }
    }
  }

  priority = try queues.filter_map(queue => queue.priorities.get(name)).min_by(it => Int(it))
  titles = queues.filter(queue => queue.priorities.get(name) == priority).map(it => it.title)
  Job { name, priority, titles }
}
