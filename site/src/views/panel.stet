// The sheet beside the pack: which quest this is, what's to be packed, and what to do next.
import icons { Icon }
import ../game
import ../hinting
import ../lessons
import ../quests
import ./belongings { Belongings }

pub view Panel() {
  <div class="panel">
    <Brief/>
    <div class="packing">
      <Belongings/>
      <Actions/>
    </div>
  </div>
}

view Brief() {
  number = game.quest.number

  <div class="brief">
    <p class="eyebrow">
      <span>"Pack {number}"</span>
      <span class="tally">"{game.bag.items().size} of {game.quest.deal.items().size} packed"</span>
    </p>
    <h2>{quests.title(number)}</h2>
    <p class="advice" class.wide-only={number > lessons.all.size}>{quests.advice(number)}</p>
  </div>
}

view Actions() {
  <div class="actions">
    <button
      class="icon"
      aria-label="Undo"
      data-tip="Undo"
      disabled={not game.can_undo}
      on.click={game.step_back()}
    >
      <Icon name={icons.undo_2}/>
    </button>
    <button
      class="icon"
      aria-label="Redo"
      data-tip="Redo"
      disabled={not game.can_redo}
      on.click={game.step_forward()}
    >
      <Icon name={icons.redo_2}/>
    </button>
    <button disabled={game.bag.pieces.is_empty()} on.click={game.tip_out()}>
      <Icon name={icons.package_open}/>"Tip out"
    </button>
    <button
      data-tip="Says whether this packing can be finished. It costs the third star."
      disabled={game.is_solved}
      on.click={hinting.check()}
    >
      <Icon name={icons.search_check}/>"Check"
    </button>
    <button
      data-tip="Packs one more thing, or takes out what has to go. It costs the third star."
      disabled={game.is_solved}
      on.click={hinting.take_hint()}
    >
      <Icon name={icons.lightbulb}/>"Hint"
    </button>
    <button class="walk primary" class.ready={game.is_solved} on.click={game.set_off()}>
      <Icon name={icons.footprints}/>"Walk home"
    </button>
  </div>
}
