// The page's address, which says what pack to open, and may bring a link's packing.
import router
import ./game
import ./quests { Number }
import ./saves
import ./sharing
import ./tabs

pub live pack_number: Number? = Number.of(router.query("pack")?.to_int() else 0)

// The address always names the pack, so that it can be shared. A link's code only comes with a new
// page, and is dropped once it's read, so that a reload keeps later moves.
task follow_address {
  restart on @pack_number

  code = router.query("bag")
  if @pack_number is some(number) {
    open(number)
    sharing.open_link(code else return)
    router.replace("?pack={number}")
  } else if code is none {
    router.replace("?pack={game.quest.number}")
  } else {
    // A link that names no pack is damaged, as one with no code is.
    router.replace("?pack={game.quest.number}&bag=")
  }
}

fn open(number: Number) {
  game.open_as_found(number)
  tabs.resume()
  saves.set_latest(number)
}
