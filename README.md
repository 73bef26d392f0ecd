# Room for the Crown

The quest is over, and the crown won't fit in the pack. Roll, fold, turn and stuff an adventurer's belongings until it does. Weight passes downward and crushes whatever is too soft to bear it, as you find out on the walk home.

There are 500 packs, of which the first three are lessons. A pack's address, such as `/?pack=12`, deals the same one to everyone.

    stet run --watch    # serves it at http://127.0.0.1:8080
    stet test           # many of the page's tests need Chromium
    stet prove
    stet release        # writes the site to site/dist

It's HTML and SVG, written in Stet. Stet's pages are experimental, and this one has been tried only in Chromium.

## How to play

Drag things in, out and around. Or click or tap one, choose its form, turn it, and then click where it goes. While you hold something, the pack shows where it would land and what the loads would be. By keyboard, Enter picks up and drops, the arrows move, R turns, F changes the form and Escape puts it back.

A tag such as 2/3 is a load of 2 on a thing whose limit is 3. Walk home when you're ready. The crown earns one star, everything earns two, and everything without a hint earns three.

## The rules

From the brief:

- An item covers the same number of cells in every form.
- Its contents add to its weight.
- Something is crushed only when the load that reaches it exceeds its printed limit.
- Every pack dealt has an arrangement that brings everything home intact.

Decided here:

- Things fall straight down, and never tip or slide. One cell of support is enough.
- A thing's weight and load are shared evenly among its cells that rest on the floor or on something else. A crushed thing keeps its shape, and still passes its load on.
- Loads are exact fractions. They're shown rounded up to a tenth, so the figures may not quite add up.
- The pot, the open boot and the pointed hat each hold one thing of two cells, and no load reaches it there. It falls out if its holder takes a form with no hollow.
- A thing of two cells has just two forms, upright and lying. Pieces can't be mirrored.
- A hint counts until the pack is started over, even if it's undone.
- The browser remembers each pack as it was left, and its best stars. If two tabs play the same pack, the later move is the one that's kept.

## What's proved

These hold for every call that returns.

- **Cells.** An item has as many cells as its size, whatever its form, turn or contents. That they're all different cells is tested, for every form and turn.
- **Contents.** A piece weighs what its item and its contents do together.
- **The bag.** Nothing overlaps, pokes out or hangs in the air. That a move goes where it was aimed, and loses or repeats nothing, is only tested.
- **Weight.** Given what rests on what, each thing passes down exactly its weight and its load, in equal shares. A load is just the shares that stand on it, and all the weight reaches the floor. Finding what rests on what, and matching the loads back to the items, are only tested, against a slow model on random bags. So is the fact that things never rest on each other in a circle.
- **Crushing.** A packed thing comes home crushed if its load exceeds its limit, and only then. Rounding a load to tenths never moves it across a limit. Two or three stars are given only if everything is intact.
- **Stars.** Recording a walk never lowers a pack's best.

**A solution is checked on every deal.** The dealer searches at random, and it's proved that a deal can only be made from a bag that has the crown and crushes nothing. That the search ends is only tested, for all 500 packs, and so is that each solution can be built both by hints and by a player's drops.

Everything that's drawn or handled is only tested: the figures and positions on the screen, dragging, touch, the keys, undo, saving and the walk home. The illustrations were checked by eye, and nobody has listened to the sounds.

## The code

| In site/src | What it has |
|-|-|
| shapes, items, pieces, bags, hands | The belongings, and where they can go |
| flow, loads, outcomes | Weight, and what it crushes |
| deals, dealer, lessons, quests | The packs. Changing an item or the dealer redeals them |
| progress, words | What's saved, and what's said |
| game, pointer, keys, sounds | The state, and the input that changes it |
| views/, art/ | The page, and its illustrations |

It uses Stet's look, icons, dialogs, tooltips, shortcuts and undo. It leaves extra/sortable, which puts rows in order and can't place shapes on a grid; extra/data_table, since the belongings are pictures to pick up and not rows to sort; and toasts, since there's news after every move, and it belongs beside the pack.
