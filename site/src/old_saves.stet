// What earlier versions of the page saved, which had all the packs together under one name.
import json { Json }
import ./outcomes { Stars }
import ./progress { Attempt }
import ./quests { Number }

pub data OldSave {
  latest: Number = 1,
  attempts: Map<Int, Attempt> = Map(),
  best_stars: Map<Int, Stars> = Map(),
}

OldSave is Json
