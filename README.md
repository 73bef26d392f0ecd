# Room for the Crown

The quest is over, and the crown won't fit in the pack. Roll, fold, turn and stuff an adventurer's belongings until it does. Weight passes downward and crushes whatever is too soft to bear it, as you find out on the walk home.

There are 500 packs, of which the first three are lessons. A pack's address, such as `/?pack=12`, deals the same one to everyone.

    stet run --watch    # serves it at http://127.0.0.1:8080
    stet test           # the page's tests need Chromium
    stet prove
    stet release        # writes the site to site/dist

It's HTML and SVG, written in Stet, and needs a browser with WebAssembly. Stet's pages are experimental, and this one has been tried only in Chromium.

## How to play

Drag things in, out and around. Or click or tap one, choose its form, turn it, and then click where it goes. While you hold something, the pack shows where it would land and what the loads would be. By keyboard, Enter picks up and drops, the arrows move, R turns, F changes the form and Escape puts it back.

A tag such as 2/3 is a load of 2 on a thing whose limit is 3. Walk home when you're ready. The crown earns one star, everything earns two, and everything without a hint earns three.

If you're stuck, Check says whether your packing can still be finished, and Hint takes the next step from it. Either costs the third star.

Share copies a link to your bag as it lies, to carry on elsewhere or to show a friend.

## The rules

From the brief:

- An item covers the same number of cells in every form.
- Its contents add to its weight.
- Something is crushed only when the load that reaches it exceeds its printed limit.
- The crown won't fit in the pack as you find it.
- Every pack dealt has an arrangement that brings everything home intact.

Decided here:

- Things fall straight down, and never tip or slide. One cell of support is enough.
- A thing's weight and load are shared evenly among its cells that rest on the floor or on something else. A crushed thing keeps its shape, and still passes its load on.
- Loads are exact fractions. They're shown rounded up to a tenth, so the figures may not quite add up.
- The pot, the open boot and the pointed hat each hold one thing of two cells, and no load reaches it there, so it comes home intact even if its holder is crushed. It falls out if its holder takes a form with no hollow.
- A thing of two cells has just two forms, upright and lying. Pieces can't be mirrored.
- A drag from a card counts as a tap, unless it reaches the pack.
- **A swipe that scrolls never changes the bag, the hand or the news.** One that begins on the scenery, clear of the drawn backpack, scrolls the page. A mouse drag from there does nothing until it reaches the backpack. A tap there puts back what's held, or drops it if the tap is just beside the pack.
- A swipe along the cards only scrolls them, and what's held keeps its form, turn, contents and aim. So a finger or a pen picks a card only when it lets go, or has moved across the way that the cards scroll, which on a phone is upward.
- A drop with no room never changes the bag, or the steps to undo. A thing that was already in the hand when the press began stays there, with its form, turn and contents, after a click, a tap or a slide that ends over the pack. Put back, Escape or picking another card lets go of it. A drag that itself picked the thing up puts it back, and dragging a thing away takes it out.
- After a thing is packed or taken out, the news names whatever else has left the bag, and whatever is overloaded.
- Start over is one step of Undo, even if the bag was already as it was found. The earlier steps are kept behind it, and nothing is left to redo.
- A hint counts until the pack is started over, even if it's undone. Undoing Start over brings back the packing, and any hint that it cleared. Only the Start over button ever clears a hint, so no run of Undo and Redo leads to three stars for a packing that a hint helped to make.
- On a narrow phone, while a held thing is shown in the pack, the arrows onto it and from it show their amounts, clear of the tags and of each other. The other arrows are bare. If there's no room where a packed thing is aimed, the amounts stay where it lay. Contents have no arrows.
- The browser remembers each pack as it was left, and its best stars. Two tabs on the same pack share one bag, and its hint. A move in one shows in the other, which then has an empty hand and nothing to undo but a link, and is back from any walk. A press that moves nothing isn't a move.
- **Whatever the timing, nothing done in one pack changes another's packing, hint, steps to undo or best stars.** What earlier versions of the page saved is never written over, and counts for each pack until that's next saved. Best stars are the better of the two.
- If the browser won't save, the page says so, keeps the changes in that tab, and saves them once it can.

Check and Hint:

- A packing can be finished if the things on the ground can all be added, in any forms and turns, so that everything comes home intact, without moving or reshaping anything that's packed. Things may go under overhangs, and into empty hollows. So an overloaded packing may still be finished, if a new support would share the load.
- Check says that the packing can be finished, that it can't, or that it's too early to tell. It never says that one can be finished when it can't, or that it can't when it can.
- **The page always knows when five things or fewer are on the ground, when the bag is empty, and straight after a hint,** even after a reload or in another tab. Otherwise it searches for a fixed amount of work, the same on every device, and only then may say that it's too early.
- If the packing can't be finished, Check names just what Hint would take out, in the cards' order. Those things are marked in the pack and on their cards until the bag next changes, or the pack is started over. The one exception is when the player takes out a marked thing: then the others that are still packed stay marked. A later Check replaces the marks, unless it's too early to tell. Like the news, the marks belong to one tab, and don't survive a reload.
- Check isn't a move, and changes neither the bag nor the steps to undo and redo, in this tab or another. It counts as a hint, unless it was too early to tell. A packing that Check or Hint helped to make never earns three stars, until the pack is started over.
- If the page knows that the packing can be finished, Hint adds exactly one thing from the ground, perhaps by stuffing it. Nothing else moves, and the packing can still be finished.
- Otherwise Hint only takes things out, so that what's left, once it has fallen, can be finished. It takes out the fewest that will do. Contents count as things: they can leave alone, and they go with their holder. If even the fewest would leave more than five on the ground, it takes out as few as it can find. That's the whole bag only if it finds no way to keep anything. The news names them all, and then any overload.
- Each hint is one step of Undo. Hints alone win from any bag, and in a run of hints only the first takes anything out.
- Both buttons put back whatever is held, and judge the bag itself. Both are disabled once the pack is solved. Each answers within two seconds, and never about a bag that has since changed.
- On a phone 320 pixels wide, all the buttons fit, and news of any length can be read whole, clear of the hand bar, which gives up the room so that the pack doesn't move.

Links:

- Share puts back whatever is held, and copies a link to the bag as it lies. If the browser won't copy it, the page shows the link. Sharing changes neither the bag, the marks nor the steps to undo and redo.
- A link is the pack's address with at most 250 characters added, and needs no server.
- **A link gives back exactly the packing that was shared,** in any browser: every form, turn, place and contents. The rest is on the ground. The news says so, and then names any overload.
- Opening a link is saved, and earns no stars until the walk. The address becomes the pack's plain one.
- **However many links are opened, the player's own packing is one Undo away until the next move in that pack.** That's so in any tab on the pack, while the bag is as a link left it. If the two packings are the same, there's no step. Hint and Tip out are moves, and Start over ends it too, even if they're then undone. Undo, Redo, Check, Share, a walk, a reload and a visit to another pack don't. No other step survives a reload.
- **A link carries its hint.** If a hint counted when it was shared, one counts where it's opened, even after Undo, until the pack is started over. A link never clears this browser's own hint. A run of hints goes on through a link, as through a reload.
- A link is damaged if it's cut short or mistyped, names no pack, or isn't a packing of that pack's things. That includes one with a thing in the air, or in a turn that no player could give it. The pack then opens as this browser left it, at its plain address, and the news says that the link is damaged.
- **No link, however it's been edited, loses the player's own packing beyond one Undo, or stops the page working.**
- On a phone 320 pixels wide, the title and the buttons beside it fit in one row.

## What's proved

The proofs are about the game's rules, and not the page around them. It's only tested that the page gives those rules the right bag, hint and link, and that it shows and saves their answers. It's also only tested that nothing crashes or runs forever.

- **Cells.** An item has as many cells as its size, whatever its form, turn or contents. Which cells they are is only tested, and so is that they're all different, for every form and turn. The proofs below take those cells as given.
- **Contents.** A piece weighs what its item and its contents do together. Only the pot, the open boot and the pointed hat ever hold anything in a bag, and only a thing of two cells. That thing stays in through a turn, and through a change to any form that has a hollow. Otherwise it falls out.
- **The bag.** Nothing overlaps, pokes out, hangs in the air or is in the bag twice.
- **Moves.** Placing is accepted exactly when the piece fits there, and stuffing exactly when the holder is packed, can hold the thing and has nothing else in it. What's moved lands where it was put, or straight below. After placing, stuffing or taking out, every other piece keeps its form, turn and column, and is no higher. Nothing else is gained or lost, except contents that leave with their holder or are spilled from it. That a fall stops at the first thing in its way is only tested, and so is how a drop finds a place from the player's aim.
- **Weight.** Each piece passes down its own weight, its contents' and its load, in exactly even shares among its cells that rest on something. A piece's load is the sum of the shares that lie on it, and the floor bears exactly what was packed. So a piece has a load exactly when something lies on it, a sole support bears everything, and no load reaches contents. That things don't rest on each other in a circle is checked on every call, and it's tested that no form has the gap that a circle would need.
- **Arrows.** An arrow's amount is all that its piece passes to what's under it. That each support gets one arrow, and just one, is only tested, against a slow model on random bags.
- **Crushing.** A packed thing comes home crushed if its load exceeds its limit, and only then. Rounding a load up to tenths never moves it across a limit.
- **Stars.** A walk earns no star unless the crown is packed and isn't crushed. Then it earns one, or two if that's so of every belonging, or three if there was also no hint. Recording a walk never lowers a pack's best.
- **Check.** When it says that a packing can be finished, there's a way to add all the rest, with nothing crushed and nothing moved. When it names things to take out, what's left can be finished. The search isn't proved, so the solution that it finds is checked on every call. That Check is right to say "can't" is only tested. So is that it names the fewest things, which is only promised if that leaves five or fewer on the ground.
- **Hint.** There's a hint while anything is on the ground. It either adds one thing and moves nothing, or takes out the things that it names and lets the rest fall. The bag that it leaves can be finished. That bag and an empty one are always known to be finishable, so in a run of hints only the first takes anything out. That an added piece stays where it's put is checked on every call.
- **Undo.** A move or Start over leaves nothing to redo, and one Undo brings back the packing that it replaced. Start over clears the hint. Undoing it brings the hint back, and a second Undo goes on to the step before. Undo, Redo and moves never clear a hint. It's only tested that Redo brings back what was undone, and that no run of these leads to three stars for a packing that Check or Hint helped to make. Those tests try every run of seven steps, and random longer ones, against a plain model.
- **Saving.** A packing is rebuilt exactly from its saved pieces, and saved pieces never bring in a thing that wasn't dealt.
- **Links.** A link's code, which is the part after `&bag=`, gives back exactly the packing that was shared, and whether a hint counted. A code that's cut short is refused, and no code brings in a thing that wasn't dealt. The proof leaves out a bag in which a thing of two cells is turned some way other than its two forms, and a link to such a bag is called damaged. A player can't turn one so, but a hint can after a forged link (REVIEWS.md).
- **Opening a link.** If its packing is the one in the bag, the bag and the steps to undo stay as they are. Once a link has replaced the player's own packing, that packing is in the bag or one Undo away, through any run of further links, Undo and Redo. After a move or Start over, the new bag is the player's own. A link's hint counts, and so does one that the browser had, and a link brings no other. The record that's saved gives back both packings and the hint. That the page fills it in, stores it and reads it back is only tested, by 100 random events in two tabs.

**A solution is checked on every deal.** The dealer searches at random, and it's proved that every deal comes with a packing of all its things, crown included, that crushes nothing and earns three stars. That the dealer's search ends is only tested, for all 500 packs, and so is that each solution can be built by a player's drops.

## What's only tested

**A number deals the same pack to everyone.** site/src/golden/packs.txt pins the title, the solution and the opening bag of all 500. The tests compare it with native code, and compare six of those packs with what the page draws. `stet test --js site/src/quests.tests --only keeps` compares all 500 as JavaScript.

**"This can’t be finished" is true, and Hint takes out the fewest.** With five things or fewer on the ground, both are compared with a slow model that tries everything, on several hundred bags from the first 60 packs, where the page must also always know. With any number on the ground, parts of all 500 solutions are never called impossible. That hints end in a win is tested for all 500 packs, from the opening bag, from random moves, and from each wrong thing in each of the solution's hollows. So is that Check names what Hint takes out.

**Two seconds** was measured by hand. In Chromium on a desktop machine, the hardest opening bags took about 0.1 seconds, and the hardest bags that were found took under 0.5. The page does nothing else meanwhile, so the bag can't change under an answer. No phone has been timed.

**A link adds at most 250 characters.** That's tested for all 500 packs, with everything packed and a hint's solution too. It's also only tested that a mistyped character in the code or a thing in the air is refused, that edited links don't stop the page, and that a run of hints goes on through a link. The code has a checksum but no secret, so someone who knows the format can forge one without its hint. The checksum leaves out the pack's number, so a wrong number is only noticed if the packing isn't one of that pack's.

**One pack never costs another anything.** Each thing that's saved is tried in a tab whose saves are held back, and then land on top of another pack's. Two tabs that move in the *same* pack within a few milliseconds can still lose one of the moves, since a browser has no lock on its storage.

**A swipe that scrolls changes nothing.** That's tested with random swipes on the scenery and the cards, at seven sizes, with Chromium's emulated touch. No real phone or pen has been tried.

**The crown won't fit at first.** That's tested in all 500 opening bags, for every form, turn and place.

Everything that's drawn or handled is only tested too: the figures and positions on the screen, dragging, touch, the keys, what a drop with no room leaves alone, the news, Check's marks, the buttons that undo and start over, two tabs, copying a link and the walk home. After each event, the page's tests check that the bag and the hand have only what was dealt. The illustrations were checked by eye, and nobody has listened to the sounds.

## The code

| In site/src | What it has |
|-|-|
| shapes, items, pieces, bags, hands | The belongings, and where they can go |
| flow, loads, outcomes | Weight, and what it crushes |
| resting, proofs/ | What the claims mean by resting on something, and the lemmas about weight |
| deals, dealer, lessons, quests | The packs. Changing an item or the dealer redeals them, which golden/ notices |
| piles, search | The search for a way to finish, and for what to take out. It runs as Wasm |
| hints | What Check says and Hint does, with the checks on what the search finds |
| timelines | The bag and its hint, through moves, links, Start over, Undo and Redo |
| progress, saves, words | What's saved, the browser's storage, and what's said |
| links, copying | The code in a link, and the clipboard. Reordering the items or the forms would spoil links that have been sent |
| game, pointer, keys, sounds | The state, and the input that changes it |
| views/, art/ | The page, and its illustrations |

It uses Stet's look, icons, dialogs, tooltips, shortcuts and undo, and a toast for a save that fails. The news isn't a toast, since it comes after every move and belongs beside the pack. It leaves extra/sortable, which puts rows in order and can't place shapes on a grid; extra/data_table, since the belongings are pictures to pick up and not rows to sort; and `storage.records`, which loads and saves a moment late, so that a page would open on the wrong bag and a quick reload would be questioned.
