// The election, which is saved in this browser and is the same in all of its tabs.
import json { Json }
import router
import storage
import unicode
import widgets/dialog
import widgets/toasts
import ./agreement
import ./ballots { Count }
import ./contest { Contest }
import ./election { Election }
import ./log { Stamp }
import ./precinct { Choice }
import ./refusal { Refusal }
import ./sample
import ./staleness { Seen }
import ./submission { Submission }

// `edition` goes up each time that another election is opened.
data Saved { night: Election, is_sample: Bool = false, edition: Int = 0 }

Saved is Json {
  is_saved = true
  version = 2
  fn upgrade(take old: SavedV1) -> Saved {
    Saved { night: Election(old.race), is_sample: old.is_sample, edition: old.edition }
  }
}

// This is what the page saved while it held one contest.
data SavedV1 { race: Contest, is_sample: Bool = false, edition: Int = 0 }
SavedV1 is Json

// A save in the area :unsent survives a browser that's killed.
live saved =
  storage.slot("contest", Saved { night: sample.night(), is_sample: true }, area: :unsent)

pub live night = @saved.value.night
pub live is_sample = @saved.value.is_sample
pub live is_unreadable = @saved.is_unreadable
pub live edition = @saved.value.edition

live initials = storage.slot("initials", "")
pub live clerk = @initials.value

pub fn set_clerk(name: Str) { @initials.set(name) }

// Each form has its own function here, so that app.stet can claim which form calls it.
pub fn enter(given: Submission, seen: Seen, reason: Str) {
  stamp = stamp_now(reason)
  @saved.change(it => {
    staleness.check(seen, it.night, [given])
    it.night.enter([given], stamp)
  })
}

pub fn enter_all(rows: [Submission], seen: Seen, reason: Str) {
  stamp = stamp_now(reason)
  @saved.change(it => {
    staleness.check(seen, it.night, rows)
    it.night.enter(rows, stamp)
  })
}

pub fn amend_ballots(name: Str, cast: Count, seen: Seen, reason: Str) {
  stamp = stamp_now(reason)
  @saved.change(it => {
    staleness.check(seen, it.night, [Submission { name, update: :ballots(cast) }])
    it.night.amend_ballots(name, cast, stamp)
  })
}

pub fn settle(title: Str, name: Str, choice: Choice, reason: Str) {
  stamp = stamp_now(reason)
  @saved.change(it => it.night.settle(title, name, choice, stamp))
}

pub fn settle_agreeing(title: Str, names: [Text]) {
  stamp = stamp_now(agreement.reason)
  @saved.change(it => it.night.settle_agreeing(title, names, stamp))
}

pub fn reopen(title: Str, name: Str, reason: Str) {
  stamp = stamp_now(reason)
  @saved.change(it => it.night.reopen(title, name, stamp))
}

pub fn add_contest(plan: Contest) {
  stamp = stamp_now("")
  @saved.change(it => it.night.add_contest(plan, stamp))
}

// `seen_edition` is the election that staff were asked about, which another tab may have replaced.
pub fn remove_contest(title: Str, seen_edition: Int) {
  @saved.change(it => {
    if it.edition != seen_edition { fail Refusal.unknown_contest }
    it.night.remove_contest(title)
  })
}

pub fn add_precinct(title: Str, name: Str) {
  stamp = stamp_now("")
  @saved.change(it => it.night.add_precinct(title, unicode.trim(name), stamp))
}

pub fn remove_precinct(title: Str, name: Str) {
  stamp = stamp_now("")
  @saved.change(it => it.night.remove_precinct(title, name, stamp))
}

pub fn rename_candidate(title: Str, row: Size, name: Str, reason: Str) {
  stamp = stamp_now(reason)
  @saved.change(it => it.night.rename_candidate(title, row, unicode.trim(name), stamp))
}

pub action open_sample() {
  skip if running

  _ = await offer_to_open(sample.night(), as_sample: true)
}

// Puts another election in place of this one, and returns whether it did. It asks first, unless
// only the untouched sample would be lost.
pub fn offer_to_open(other: Election, as_sample: Bool = false) -> Bool {
  asked_about = copy @night
  question = "Replace the whole election?"
  titles = @night.contests.map(race => race.title).join("; ")
  detail = "The figures and the logs of {titles} will be erased from this browser. Save a backup first to keep them."
  if asked_about != sample.night()
      and not await dialog.confirm(question, detail, accept: "Replace it", is_destructive: true) {
    return false
  }

  if @night != asked_about {
    toasts.show("Another tab has changed the election, so it wasn't replaced.", kind: :warning)
    return false
  }

  @saved.set(Saved { night: other, is_sample: as_sample, edition: @edition + 1 })
  router.push("/")
  true
}

fn stamp_now(reason: Str) -> Stamp {
  Stamp { at: Clock.now(), by: unicode.trim(@clerk), reason: unicode.trim(reason) }
}
