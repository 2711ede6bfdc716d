// The contest that's open, which is saved in this browser and is the same in all of its tabs.
import json { Json }
import storage
import ./contest { Contest }
import ./sample

data Saved { race: Contest, is_sample: Bool = false }
Saved is Json

// A save in the area :unsent survives a browser that's killed.
live saved = storage.slot("contest", Saved { race: sample.night(), is_sample: true }, area: :unsent)

pub live race = @saved.value.race
pub live is_sample = @saved.value.is_sample
