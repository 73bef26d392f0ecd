// The Check and Hint buttons.
import ./game
import ./hints
import ./holding
import ./marks
import ./words

// This keeps the plan that it finds, so that the page still knows once the player has done as it
// says.
pub fn check() {
  holding.put_back()
  verdict = hints.judge(game.bag, game.plan)
  game.say(words.judged(verdict))
  marks.update(:checked(verdict))
  game.follow(match verdict {
    :finishable(found) => found
    :stuck(clearing) => clearing.plan
    :too_early => return
  })

  game.count_hint()
  game.save()
}

pub fn take_hint() {
  hint = hints.next(game.bag, game.plan) else return
  game.follow(hint.plan)
  game.count_hint()
  game.change(hint.bag, match hint.move {
    :add(item) => words.packed(item, game.bag, hint.bag)
    :take_out(items) => words.taken_out(items, game.bag, hint.bag)
  })
}
