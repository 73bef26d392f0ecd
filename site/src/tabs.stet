// Keeping this tab's pack as it was last saved, by this tab or another.
import storage
import ./game
import ./saves

live other_tabs = storage.watch("", on.outside_change: catch_up())

// A tab that's frozen, or in the back/forward cache, doesn't hear what other tabs save.
task wake_up {
  loop {
    await Window.wait_for(["visibilitychange"])
    catch_up()
  }
}

fn catch_up() {
  saves.catch_up()
  resume()
}

pub fn resume() {
  saved = saves.pack(game.quest.number) else return
  left = saved.timeline_for(game.quest) else return
  game.follow(saved.attempt.plan_for(game.quest))

  has_moved = (left.bag, left.own_packing()) != (game.bag, game.timeline.own_packing())

  // Only Start over clears a hint, and that may be the only sign of it.
  was_started_over = game.timeline.had_hint and not left.had_hint
  if has_moved or was_started_over {
    game.switch_to(left)
  } else if left.had_hint {
    // Another tab's Check brings a hint, but isn't a move.
    game.count_hint()
  }
}
