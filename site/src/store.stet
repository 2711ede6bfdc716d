// The contest that's open, which is saved in this browser and is the same in all of its tabs.
import json { Json }
import storage
import unicode
import ./contest { Contest }
import ./log { Stamp }
import ./precinct { Choice, Sheet }
import ./sample

data Saved { race: Contest, is_sample: Bool = false }
Saved is Json

// A save in the area :unsent survives a browser that's killed.
live saved = storage.slot("contest", Saved { race: sample.night(), is_sample: true }, area: :unsent)

pub live race = @saved.value.race
pub live is_sample = @saved.value.is_sample

live initials = storage.slot("initials", "")
pub live clerk = @initials.value

pub fn set_clerk(name: Str) { @initials.set(name) }

pub fn enter(name: Str, sheet: Sheet, reason: Str) {
  stamp = stamp_now(reason)
  @saved.change(it => it.race.enter(name, sheet, stamp))
}

pub fn settle(name: Str, choice: Choice, reason: Str) {
  stamp = stamp_now(reason)
  @saved.change(it => it.race.settle(name, choice, stamp))
}

pub fn reopen(name: Str, reason: Str) {
  stamp = stamp_now(reason)
  @saved.change(it => it.race.reopen(name, stamp))
}

fn stamp_now(reason: Str) -> Stamp {
  Stamp { at: Clock.now(), by: unicode.trim(@clerk), reason: unicode.trim(reason) }
}
