# Room for the Crown

The quest is over, and the crown won't fit in the pack. In this puzzle you roll, fold, turn and stuff an adventurer's belongings until it does. Weight passes downward and crushes whatever is too soft to bear it, as you find out on the walk home.

There are 500 packs, and the first three are lessons. The game is a page of HTML and SVG, written in Stet. It needs a browser with WebAssembly, and no server.

## Start it, and win pack 1

Run this, and open http://127.0.0.1:8080/?pack=1.

    stet run --watch

1. Click the Blanket's card, choose "rolled", and press Drop.
2. Click the Bottle's card, press Turn, and click the pack's top right cell.
3. Click the Crown's card, and click the pack's top left cell.
4. Press Walk home. The page says "Everything is home", and gives you three stars.

You can also drag things in, out and around. While you hold one, the pack shows where it would land and what the loads would be. A tag such as 2/3 is a load of 2 on a thing whose limit is 3. By keyboard, Enter picks up and drops, the arrows move, R turns, F changes the form and Escape puts it back.

If you're stuck, Check says whether your packing can still be finished, and Hint takes the next step. Share copies a link to your bag.

## The rules

### What must always hold

- An item covers the same number of cells in every form, and its contents add to its weight.
- Something is crushed only when the load that reaches it exceeds its printed limit.
- The crown won't fit in the pack as you find it, but every pack has an arrangement that brings everything home intact.
- An address such as `/?pack=12` deals the same pack to everyone.
- Check never says that a packing can be finished when it can't, or that it can't when it can. It always knows when five things or fewer are on the ground, when the bag is empty, and straight after a hint.
- A packing that Check or Hint helped to make never earns three stars until the pack is started over, whatever is undone or redone.
- A link gives back exactly the packing that was shared, in any browser, with every form, turn, place and contents.
- However many links are opened, and however they've been edited, the page goes on working, and the player's own packing is at most one Undo away until the next move in that pack.
- Whatever the timing, nothing done in one pack changes another's packing, hint, steps to undo or best stars.
- A swipe that scrolls never changes the bag, the hand or the news, which is the line under the pack.

### Weight and shapes

- Things fall straight down, and never tip or slide. One cell of support is enough.
- A thing's weight and load are shared evenly among its cells that rest on the floor or on something else. A crushed thing keeps its shape, and still passes its load on.
- Loads are exact fractions. They're shown rounded up to a tenth, so the figures may not quite add up.
- The pot, the open boot and the pointed hat each hold one thing of two cells. No load reaches it there, so it comes home intact even if its holder is crushed. It falls out if its holder takes a form with no hollow.
- A thing of two cells has just two forms, upright and lying. Pieces can't be mirrored.

### Moves and Undo

- Packing a thing, taking one out, Tip out and Hint are moves, and each is one step of Undo. Check, Share and a press that moves nothing aren't, and change neither the bag nor the steps in any tab.
- Start over is one step too, even if the bag was already as it was found. The earlier steps are kept behind it, and nothing is left to redo.
- After a thing is packed or taken out, the news names whatever else has left the bag, and then whatever is overloaded.
- Check, Hint and Share put back whatever is held, and go by the bag itself.

### Mouse and touch

- Dragging a thing away takes it out. A drag from a card counts as a tap, unless it reaches the pack.
- A drop with no room changes neither the bag nor the steps. If the thing was in the hand before the press, it stays there with its form, turn and contents, after a click, a tap or a slide that ends over the pack. Put back, Escape or picking another card lets go of it. A drag that itself picked the thing up puts it back.
- A swipe that begins on the scenery, clear of the drawn backpack, scrolls the page. A mouse drag from there does nothing until it reaches the backpack. A tap there puts back what's held, or drops it if the tap is just beside the pack.
- A swipe along the cards only scrolls them, and what's held keeps its form, turn, contents and aim. So a finger or a pen picks a card only when it lets go, or has moved across the way that the cards scroll, which on a phone is upward.

### Stars, and when a hint counts

- Only the walk earns stars. The crown earns one, everything earns two, and everything without a hint earns three.
- A hint counts once the player presses Hint, gets an answer from Check other than "too early", or opens a link that was shared while a hint counted.
- It goes on counting, even if it's undone, until the pack is started over. Nothing else clears it, not even a link. Undoing Start over brings back the packing, and any hint that it cleared.

### Check and Hint

- A packing can be finished if the things on the ground can all be added, in any forms and turns, so that everything comes home intact, without moving or reshaping anything that's packed. Things may go under overhangs, and into empty hollows. So an overloaded packing may still be finished, if a new support would share the load.
- Check says that the packing can be finished, that it can't, or that it's too early to tell. It may say the last only after a search of a fixed size, which is the same on every device.
- If the page knows that the packing can be finished, Hint adds exactly one thing from the ground, perhaps by stuffing it. Nothing else moves, and the packing can still be finished.
- Otherwise Hint takes out the fewest things that leave a packing that can be finished, once the rest has fallen, and the news names them all. Contents count as things: they can leave alone, and they go with their holder. If even the fewest would leave more than five on the ground, it takes out as few as it can find. That's the whole bag only if it finds no way to keep anything.
- Hints alone win from any bag, and only the first in a run takes anything out. A run goes on through a reload, in another tab and through a link, so the page still knows there.
- If the packing can't be finished, Check names just what Hint would take out, in the cards' order. Those things are marked in the pack and on their cards until the bag next changes, or the pack is started over. But if the player takes out a marked thing, the others that are still packed stay marked. A later Check replaces the marks, unless it's too early to tell. Share leaves them.
- Both buttons are disabled once the pack is solved. Each answers within two seconds, and never about a bag that has since changed.

### Links

- Share copies a link to the bag as it lies, or shows it if the browser won't copy it. A link is the pack's address with at most 250 characters added.
- Opening a link takes up its packing, saves it, and leaves the rest on the ground. The news says so, and then names any overload. The address becomes the pack's plain one.
- While the bag is as a link left it, one Undo in any tab on that pack brings back the player's own packing. If the two are the same, there's no step. A move or Start over ends this, even if it's then undone. Undo, Redo, Check, Share, a walk, a reload and a visit to another pack don't.
- A link is damaged if it's cut short or mistyped, names no pack, or isn't a packing of that pack's things. That includes one with a thing in the air, or in a turn that no player could give it. The pack then opens as this browser left it, at its plain address, and the news says that the link is damaged.

### Reloads and tabs

- The browser remembers each pack's packing, hint and best stars, and the one step back from a link. Tabs on the same pack share all of those. The other steps, the news and the marks belong to one tab, and don't survive a reload.
- A move in one tab shows in the other, which then has an empty hand and nothing to undo but a link, and is back from any walk.
- What earlier versions of the page saved is never written over, and counts for each pack until that's next saved. Best stars are the better of the two.
- If the browser won't save, a toast says so. The page keeps the changes in that tab, and saves them once it can.

### Small screens

- On a phone 320 pixels wide, all the buttons fit, and the title and the buttons beside it are in one row. News of any length can be read whole, clear of the hand bar, which gives up the room so that the pack doesn't move.
- On a narrow phone, while a held thing is shown in the pack, the arrows onto it and from it show their amounts, clear of the tags and of each other. The other arrows are bare. If there's no room where a packed thing is aimed, the amounts stay where it lay. Contents have no arrows.

## Known limits

These are the exceptions to the rules, and the rough edges that are left.

- After a forged link and a hint, Share can make a damaged link.
- A helped link costs the third star, with no warning in the news.
- Sharing before a Check, starting over and opening that link gets the third star back. So does forging a link without its hint, since a link has a checksum but no secret.
- The checksum leaves out the pack's number, so a wrong number is only noticed if the packing isn't one of that pack's. A link that's cut before the end of `&bag` opens as a plain address.
- A plain address that names no pack opens the latest one, with no news.
- A marked thing may turn out not to need to go.
- On a phone on its side, the news is below the screen.
- By keyboard, contents leave their hollow when they're picked up.
- In high contrast, the held thing's card is hard to read.
- Two tabs that move in the same pack within a few milliseconds may lose one of the moves, since a browser has no lock on its storage.
- A tab that's still running an earlier version doesn't see new saves, and its moves are ignored in packs saved since.
- Stet's pages are experimental, and this one has been tried only in Chromium, with emulated touch. No real phone or pen has been tried or timed, and nobody has listened to the sounds.

## What's proved

`stet prove` shows that these hold for every input. They're about the game's rules, and not the page around them.

- An item has as many cells as its size in every form and turn, and its contents add to its weight. Only the three holders hold anything, and only a thing of two cells, which stays in unless its holder loses its hollow.
- Nothing overlaps, pokes out, hangs in the air or is in the bag twice.
- Placing and stuffing are accepted exactly when there's room. What's moved lands where it was put, or straight below. The other pieces can only fall, and nothing else is gained or lost, except contents that leave with their holder or are spilled.
- Weight passes down in exactly even shares, no load reaches contents, and the floor bears exactly what was packed. An arrow's amount is all that its piece passes to what's under it.
- A packed thing is crushed exactly when its load exceeds its limit, and rounding never moves a load across a limit.
- A walk earns just the stars that the rules give it, and never lowers a pack's best.
- Every deal comes with a packing of all its things that earns three stars.
- When Check says that a packing can be finished, it can. When it names things to take out, what's left can be finished.
- There's a hint while anything is on the ground. It either adds one thing and moves nothing, or takes out what it names. The bag that it leaves and an empty one are always known to be finishable, so only the first hint in a run takes anything out.
- A move or Start over leaves nothing to redo, and one Undo takes it back. Start over clears the hint, and undoing it brings back the hint and the earlier steps. Undo, Redo and moves never clear a hint.
- The record that's saved gives back the bag, the player's own packing and the hint. Neither a save nor a link brings in a thing that wasn't dealt.
- A link's code gives back exactly the packing and whether a hint counted, and is refused if it's cut short. This leaves out a bag with a thing of two cells turned as no player can turn it, which is behind the first known limit.
- The player's own packing is in the bag or one Undo away, through any run of links, Undo and Redo, and a link to the same packing adds no step. A link's hint counts, so does the browser's, and a link brings no other.

Some of those hold because the code checks its own answer on every call. It checks each solution that the dealer or the search finds, that a hint's piece stays where it's put, and that things don't rest on each other in a circle.

## What's only tested

`stet test` runs the tests, and needs Chromium. They cover the rest of the rules, including these.

- The whole page is only tested: that it gives the rules the right bag, hint and link, all that it draws, says and saves, and the mouse, touch, keys and tabs. So is that nothing crashes or runs forever.
- The proofs take a piece's cells as given. Which cells they are, that they all differ, how a drop finds its place, where a fall stops and that each support gets just one arrow are only tested.
- In all 500 packs, the dealer's search ends, the crown won't fit at first, a player can build the solution, hints win, and a link fits in 250 characters.
- site/src/golden/packs.txt pins all 500 packs. The tests compare them all as native code, and six as the page draws them. `stet test --js site/src/quests.tests --only keeps` compares them all as JavaScript.
- With five things or fewer on the ground, a slow model checks that the page always knows, that "can't be finished" is true, and that Hint takes out the fewest. It tries several hundred bags from the first 60 packs. In all 500, parts of the solution are never called impossible, and Check names what Hint takes out.
- A plain model checks that Redo brings back what was undone, and that a helped packing never earns three stars. It tries every run of seven steps, and random longer ones.
- Tests show that a mistyped code is refused, that edited links don't stop the page, that a late save in one pack costs another nothing, and that random swipes only scroll.

The illustrations were checked by eye, and the two seconds were timed by hand. In Chromium on a desktop, the hardest bags that were found took under half a second. The page does nothing else meanwhile, so the bag can't change under an answer.

## The code

The code is in site/src, and `stet release` writes the site to site/dist.

| Files | What they have |
|-|-|
| shapes, items, pieces, bags, hands | The belongings, and where they can go |
| flow, loads, outcomes, resting, proofs/ | Weight, what it crushes, and the lemmas about it |
| deals, dealer, lessons, quests | The packs. Changing an item or the dealer redeals them, which golden/ notices |
| piles, search, hints | The search, which runs as Wasm, and what Check and Hint make of it |
| timelines | The bag and its hint, through moves, links, Start over, Undo and Redo |
| progress, old_saves | What's saved today, and what earlier versions saved |
| links | The code in a link. Reordering the items or the forms would spoil links that have been sent |
| game, holding, hinting, marks | The page's state: the pack in play, the hand, Check and Hint, and the marks |
| address, sharing, copying | Opening a pack, opening and sending a link, and the clipboard |
| saves, tabs | The browser's storage, and catching up with other tabs |
| pointer, keys | The player's input |
| app, views/, art/, words, sounds | What's drawn, said and heard |

Tests are filed by subject, and share the helpers in fixtures.tests, playing.tests and scrolling.tests.

The page uses Stet's look, icons, dialogs, tooltips, shortcuts, undo and toasts. The news isn't a toast, since it comes after every move and belongs beside the pack. The page leaves out extra/sortable, which can't place shapes on a grid, and extra/data_table, since the belongings are pictures to pick up and not rows to sort. It also leaves out `storage.records`, which loads and saves a moment late, so that a page would open on the wrong bag and a quick reload would be questioned.
