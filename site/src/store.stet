// The contest that's open, which is saved in this browser and is the same in all of its tabs.
import json { Json }
import router
import storage
import unicode
import widgets/dialog
import widgets/toasts
import ./agreement
import ./contest { Contest }
import ./log { Stamp }
import ./precinct { Choice, Figures, Sheet }
import ./refusal { Refusal }
import ./sample
import ./spreadsheet

// `edition` goes up each time that another contest is opened.
data Saved { race: Contest, is_sample: Bool = false, edition: Int = 0 }
Saved is Json

// A save in the area :unsent survives a browser that's killed.
live saved = storage.slot("contest", Saved { race: sample.night(), is_sample: true }, area: :unsent)

pub live race = @saved.value.race
pub live is_sample = @saved.value.is_sample
pub live is_unreadable = @saved.is_unreadable
pub live edition = @saved.value.edition

live initials = storage.slot("initials", "")
pub live clerk = @initials.value

pub fn set_clerk(name: Str) { @initials.set(name) }

// `seen` is what the precinct had when the sheet's form was opened.
pub fn enter(name: Str, sheet: Sheet, seen: Figures, reason: Str) {
  stamp = stamp_now(reason)
  @saved.change(it => {
    if it.race.precincts.any(p => p.name == name and p.figures.is_undone_by(sheet, seen)) {
      fail Refusal.out_of_date
    }

    it.race.enter(name, sheet, stamp)
  })
}

// If any row is refused, none is entered.
pub fn enter_all(rows: [spreadsheet.Row], reason: Str) {
  stamp = stamp_now(reason)
  @saved.change(it => for row in rows { it.race.enter(row.name, row.sheet, stamp) })
}

pub fn settle(name: Str, choice: Choice, reason: Str) {
  stamp = stamp_now(reason)
  @saved.change(it => it.race.settle(name, choice, stamp))
}

pub fn settle_agreeing(names: [Text]) {
  stamp = stamp_now(agreement.reason)
  @saved.change(it => agreement.settle(edit it.race, names, stamp))
}

pub fn reopen(name: Str, reason: Str) {
  stamp = stamp_now(reason)
  @saved.change(it => it.race.reopen(name, stamp))
}

pub fn add_precinct(name: Str) {
  stamp = stamp_now("")
  @saved.change(it => it.race.add_precinct(unicode.trim(name), stamp))
}

pub fn remove_precinct(name: Str) {
  stamp = stamp_now("")
  @saved.change(it => it.race.remove_precinct(name, stamp))
}

pub fn rename_candidate(row: Size, name: Str, reason: Str) {
  stamp = stamp_now(reason)
  @saved.change(it => it.race.rename_candidate(row, unicode.trim(name), stamp))
}

pub action open_sample() {
  skip if running

  _ = await offer_to_open(sample.night(), as_sample: true)
}

// Puts another contest in place of this one, and returns whether it did. It asks first, unless
// only the untouched sample would be lost.
pub fn offer_to_open(other: Contest, as_sample: Bool = false) -> Bool {
  asked_about = copy @race
  question = "Replace “{@race.title}”?"
  detail =
    "Its figures and its log will be erased from this browser. Save a backup first to keep them."
  if asked_about != sample.night()
      and not await dialog.confirm(question, detail, accept: "Replace it", is_destructive: true) {
    return false
  }

  if @race != asked_about {
    toasts.show("Another tab has changed the contest, so it wasn't replaced.", kind: :warning)
    return false
  }

  @saved.set(Saved { race: other, is_sample: as_sample, edition: @edition + 1 })
  router.push("/")
  true
}

fn stamp_now(reason: Str) -> Stamp {
  Stamp { at: Clock.now(), by: unicode.trim(@clerk), reason: unicode.trim(reason) }
}
