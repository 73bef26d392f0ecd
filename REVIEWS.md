# Reviews

## 2027-01-08, of 34e028f (Send a packing by link)

Two small bugs, and five things for the owner to decide. Each was seen in the built site, in Chromium.

### What was tried

- 319 random bags from all over the 500 packs, opened as links and compared with a separate model: the tags, the news, the link that Share gave back, the falls, the marks, and hints to a win. For 245 of them, Check's answer was compared with trying everything. All agreed, and the slowest answer took 0.4 s.
- About 2,000 opening or sparse bags, in native code. Where Check named several things, the first was taken out, and Check and Hint were asked again.
- Links that were cut short, junk, forged, opened twice, opened beside another tab, and left by Back. Storage that was full or blocked, and a clipboard that refused.
- Marks and contents by mouse, touch and keys, Undo's keys during the walk, and widths from 320 to 1,400 pixels.

No other browser was tried, and no real phone.

### Bugs

**1. After an edited link and a hint, Share makes a link that won't open.**

- Input: in a fresh browser, open `/?pack=1&bag=000304543000382000000100543000382000000100a500009000c5f5`. It's accepted, with 3 of 4 packed. Press Hint, which packs the bottle, and then Share. Open the copied link in another fresh browser. (The first link was made by hand, with a right checksum. The solution that it carries has the lying bottle given a quarter turn. No way was found to get here by play alone.)
- Right answer: 4 of 4 packed, just as shared, or else the first link is called damaged. The ticket says that "a link gives back exactly the packing that was shared", and expects links to be edited.
- What it did: Share said "Link copied." The link then said "That link is damaged.", and showed pack 1 as found. Reloading before Share doesn't help.

**2. A second Check wipes the marks that stayed, though the bag hasn't changed.**

- Input: in pack 488, tip out. Drop the unhinged crown in the bottom left corner, and the cheese, as wedges, on it from the second column. That's `/?pack=488&bag=00020004300084410091c2245b`. Check marks the crown and the cheese. Take out the crown, and the cheese stays marked. Press Check again.
- Right answer: the cheese is still marked. README.md keeps marks "until the bag next changes, or the pack is started over", and this Check has found nothing against them. The player has paid a star for that advice, and it still holds, since Hint then takes out the cheese.
- What it did: it said "It’s too early to tell.", and nothing was marked. The same happens with `/?pack=74&bag=0003009c54001e40008643004039ac2e`, after taking out the rope. It's rare: Check gave up in 3 of the 570 bags that had several marks.

### For the owner to decide

1. **The one Undo after a link is easily lost, and the player's own packing goes with it.** In pack 2, take out the eggs, and open `/?pack=2&bag=000000ff41d912`. Now look at another pack and come back, or open a second link in another tab, or open the same link again in this tab. Undo no longer leads to the 3 of 5 packed. A reload does the same. A tab that was already on pack 2 is no refuge, since it takes up the link's bag too. README.md allows all this, but it's close to what the ticket says must never happen. Should the packing that a link replaced be saved?
2. **Just looking at a friend's link can cost a star.** Solve pack 1 by hand, and don't walk yet. Open a link from someone who pressed Check, and Undo. The walk with your own packing now earns two stars. Only Start over clears that, and the link's news gives no warning. It's deliberate, but the ticket doesn't ask for it. The reverse is possible too: Share, Check, Start over and open your own link, and the checked packing is back, in line for three stars.
3. **A mistyped pack number isn't always noticed.** Change the 2 in the link above to a 7, and it empties pack 7, saying "You take up the packing from the link." The ticket allows that, but README.md's rule calls a mistyped link damaged. And a link that's cut before the end of `&bag` opens as a plain address, with no news.
4. **A mark can stay on a thing that needn't go.** At `/?pack=10&bag=000200063200801300294e413a`, Check names the crown and the cheese, and Hint empties the bag. But take out just the crown, and Check says "This can be finished.", though the cheese was still marked until then. README.md only promises the fewest when five or fewer would be on the ground.
5. **On a phone on its side, the news is below the screen.** At 740 by 340, Share seems to do nothing, and "That link is damaged." isn't seen without scrolling.

## 2027-01-08, of 0be06f2 (a second look, where the first didn't)

Three small bugs, and four things for the owner to decide. Each was seen in the built site, in Chromium. The code hasn't changed since the review above, so its findings still stand.

### What was tried

- 570 nearly full bags from packs 61 to 500, which the tests' slow model doesn't reach. A separate model that tries everything never found fewer things to take out than Hint did, with five or fewer left on the ground.
- About 2,200 crowded bags in the largest packs, some of them bred to be slow. The slowest, timed again on an idle machine, took 0.3 s, or 1.2 s with the processor slowed four times. Each of the 500 packs opened within 0.2 s.
- 3,200 random actions by mouse, touch and keys, including a second finger, and a key or a right click during a drag. Every move landed as previewed, the news named whatever left the bag, and Undo, Redo and what was saved agreed with a plain list.
- Double clicks through the walk's dialog, Back during the walk, keys behind a dialog, odd addresses, and a save with all 500 packs in it.
- Tabs that open at the same time, swipes that are meant to scroll, short screens, dark mode and high contrast.

No other browser was tried, and no real phone. Touch was Chromium's emulation.

### Bugs

**1. A tab that's opening another pack can wipe a move, or a link, in this one.**

- Input: in pack 2, take out the eggs. Open Packs, Ctrl-click pack 12, and press Tip out 0.1 to 0.2 s later. Or, with a move already saved in both packs, open `/?pack=102&bag=000000ff41d912` and `/?pack=2&bag=000000ff41d912` in two tabs at once.
- Right answer: pack 2 has 0 of 5 packed, and Undo works. Nobody touched pack 2 in the other tab, and README.md says that "the browser remembers each pack as it was left", and that a link gives back the packing that was shared.
- What it did: the bag emptied, and then went back to 3 of 5, with no news, and with Undo and Redo both disabled. That happened in 7 of 9 tries, and never from 0.25 s on. With the other tab slowed four times and opening pack 102, it happened at 0.7 s, and a reload didn't bring the move back. Of the two links, one was silently dropped in 8 of 12 tries where they were opened within 0.1 s of each other.

**2. A swipe on the sky beside the pack takes the held thing out of the bag.**

- Input: by touch, at 740 by 340, open pack 2 and tap the gold. Its forms are below the screen, so swipe up to scroll to them, from (80, 320) to (80, 220). That's empty scenery, about 200 pixels to the left of the pack's cells.
- Right answer: the bag stays as it is. README.md takes a thing out when it's dragged away, and this finger touched neither the gold nor the pack. Even a drag from the gold's own card is only a tap, unless it reaches the pack.
- What it did: "You take out the gold. There’s too much on the eggs!", and the page didn't scroll. Undo brings the gold back. It's the same on an upright phone or tablet: at 390 by 664, a slip of 10 pixels at (30, 380) is enough.

**3. Scrolling the cards on a phone wipes the news, and lets go of what's held.**

- Input: by touch, at 390 by 750, open pack 26 and press Check. It names the ingot and the eggs, whose cards are off the screen. Swipe the cards sideways to find them. Or in pack 1, tap the blanket in the pack, choose "rolled", and swipe the cards.
- Right answer: the cards scroll, and nothing else changes. README.md says that "Put back, Escape or picking another card" lets go of a thing, and no card ends up picked.
- What it did: the cards scrolled, and Check's answer vanished from the news. In pack 1 the hand was empty, and the blanket was folded again.

### For the owner to decide

1. **On a short phone, scrolling down to the buttons can make a move.** At 390 by 664, pack 2's Undo, Check, Hint and Walk home are below the screen, and the cards are at its foot. Swipe up from (300, 614) to (300, 314): the page doesn't scroll, and the bread is repacked. Lifting a card by an upward swipe is deliberate. But the pack and the scenery beside it don't scroll either, even with an empty hand. At 740 by 340, the whole pack and the cards are never on the screen together.
2. **A plain address that names no pack opens another, with no news.** After pack 7, `/?pack=501`, `/?pack=12.` and `/?pack=12)` all open pack 7. Someone who's sent an address with a stray full stop plays the wrong puzzle. A link with a packing would have been called damaged.
3. **By keyboard, contents leave their hollow as soon as they're picked up.** In pack 3, stuff the bottle into the boot. Then press Enter twice on the bottle's card: it's dropped at the left of the bag. A thing that isn't in a hollow is picked up where it lies.
4. **In high contrast, the held thing's card can't be read.** With forced colors and a dark theme, its name, weight and limit are white on pale yellow.
