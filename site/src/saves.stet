// What the browser remembers. It has no lock on its storage, so of two tabs that save under one
// name at once, one loses. Each pack is therefore saved under names of its own.
import json
import storage
import widgets/toasts
import ./old_saves { OldSave }
import ./outcomes { Stars }
import ./progress { BestStars, SavedPack }
import ./quests { Number }

// This is never written. It stands in for whatever hasn't been saved since.
live old_save = storage.slot("progress", OldSave {})

// A text that the browser refused to save, and the one that it was to replace.
data Unsaved { text: Text, over: Text? }

var unsaved = Map<Text, Unsaved>()

pub var best_stars = read_stars()

task warn {
  run while not @unsaved.is_empty()

  warning = "Your changes couldn’t be saved on this device."
  while await toasts.show_with_button(warning, "Try again", kind: :error, duration: 0s) { retry() }
}

pub fn latest() -> Number {
  Number.of(read("latest")?.to_int() else 0) else @old_save.value.latest
}

pub fn set_latest(number: Number) { write("latest", "{number}") }

pub fn pack(number: Number) -> SavedPack? {
  json.try_decode<SavedPack>(read("pack/{number}") else "")
    else SavedPack { attempt: try @old_save.value.attempts.get(number) }
}

pub fn set_pack(number: Number, saved: SavedPack) { write("pack/{number}", json.encode(saved)) }

pub fn award(number: Number, stars: Stars) {
  catch_up()
  if @best_stars.award(number, stars) { write("stars/{number}", "{stars}") }
}

// Takes in what other tabs have saved.
pub fn catch_up() {
  @old_save.read_again()
  @best_stars = read_stars()
}

fn read_stars() -> BestStars {
  var best = BestStars { by_pack: @old_save.value.best_stars }
  for number in 1..=quests.last_number {
    _ = best.award(number, Stars.of(read("stars/{number}")?.to_int() else 0) else 0)
  }

  best
}

// What this tab couldn't save still counts here, until another tab saves in its place.
fn read(name: Str) -> Text? {
  stored = Storage.get(:local, name)
  if @unsaved.get(name) is some(waiting) and waiting.over == stored { waiting.text } else { stored }
}

fn write(name: Str, text: Str) {
  if Storage.set(:local, name, text) {
    _ = @unsaved.swap_remove(name)
    retry()
  } else {
    @unsaved[name] = Unsaved { text, over: Storage.get(:local, name) }
  }
}

fn retry() {
  for name, waiting in copy @unsaved {
    if Storage.get(:local, name) != waiting.over or Storage.set(:local, name, waiting.text) {
      _ = @unsaved.swap_remove(name)
    }
  }
}
