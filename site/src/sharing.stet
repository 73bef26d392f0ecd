// Sending a packing by link, and opening one that has been sent.
import browser
import ./copying { Copier }
import ./game
import ./holding
import ./links
import ./progress { Attempt }
import ./words

// Returns the link if the browser won't copy it.
pub fn copy_link() -> Text? {
  holding.put_back()
  game.say("")
  code = links.code_for(Attempt.of(game.quest, game.timeline, game.plan))
  link = "{window.origin}{window.location.pathname}?pack={game.quest.number}&bag={code}"
  if await Copier.write(link) is not :copied { return link }
  game.say("Link copied.")
  none
}

// There's no sound, since a browser allows none until the player has pressed something.
pub fn open_link(code: Str) {
  shared = links.read(code, game.quest) else return game.say("That link is damaged.")
  game.take_up(shared.bag, shared.had_hint)
  if shared.plan.finishes(game.bag) and not game.plan.finishes(game.bag) {
    game.follow(shared.plan)
  }

  game.say(words.taken_up(game.bag))
  game.save()
}
