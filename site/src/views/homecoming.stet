// The walk home, and then what has survived it.
import widgets/dialog { Dialog }
import ../art/road { Road }
import ../game
import ../outcomes { Outcome }
import ../pieces { Piece }
import ../quests
import ../sounds
import ../words
import ./backpack { Backpack }
import ./rating { Rating }
import ./tiles { Portrait }

const walk_time = 3200ms

pub view Homecoming() {
  var is_home = Window.matches_media("(prefers-reduced-motion: reduce)")

  task walk {
    await sleep(walk_time)
    @is_home = true
  }

  task arrive {
    run while @is_home

    sounds.play(if game.is_solved { :fanfare } else { :lament })
  }

  <Dialog class="homecoming" aria-label="The walk home" on.close={game.come_back()}>
    <div class="scene" style.--walk-time="{walk_time.ms()}ms">
      <Road is_walking={not @is_home} wears_crown={@is_home and game.ending.stars > 0}>
        <Backpack bag={game.bag}/>
      </Road>
    </div>
    <div class="report">
      <div class="verdict" role="status">
        if @is_home {
          <h2>{game.ending.headline}</h2>
          <Rating stars={game.ending.stars}/>
          <p>{game.ending.remark}</p>
        } else {
          <h2>"It’s a long way home…"</h2>
          <p>
            if game.overloaded.is_empty() {
              "The pack rides quietly."
            } else {
              "Was that a crunch?"
            }
          </p>
          // This is far from where the choices appear, so that a late click can't start the pack
          // over.
          <button class="hurry small" on.click={@is_home = true}>"Hurry"</button>
        }
      </div>
      <ul>
        for outcome in game.fates { <Unpacked outcome={outcome} is_known={@is_home}/> }
      </ul>
      <div class="choices">
        if @is_home { <Choices/> }
      </div>
    </div>
  </Dialog>
}

view Unpacked(outcome: Outcome, is_known: Bool) {
  item = outcome.item

  <li class="unpacked" data-fate={if is_known { outcome.fate.name }}>
    <Portrait piece={Piece { form: item.usual_form() }}/>
    <strong>{item.label}</strong>
    if not is_known { return }
    match outcome.fate {
      :intact => <span class="fate">"Intact"</span>
      :crushed => <span class="fate">{words.ruin(item)}</span>
      :left_behind => <span class="fate">"Left behind"</span>
    }
    if outcome.fate != :left_behind {
      <small>"load {outcome.load.figure()}, limit {item.limit}"</small>
    }
  </li>
}

view Choices() {
  next = game.quest.number % quests.last_number + 1

  <button
    class.primary={not game.is_solved}
    autofocus={not game.is_solved}
    on.click={game.come_back()}
  >
    "Back to the pack"
  </button>
  <button on.click={game.start_over()}>"Start over"</button>
  <a class="button" class.primary={game.is_solved} autofocus={game.is_solved} href="?pack={next}">
    "Next pack"
  </a>
}
