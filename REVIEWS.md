# Reviews

## 2027-01-08, of 34e028f (Send a packing by link)

Two small bugs, and five things for the owner to decide. Each was seen in the built site, in Chromium.

### What was tried

- 319 random bags from all over the 500 packs, opened as links and compared with a separate model: the tags, the news, the link that Share gave back, the falls, the marks, and hints to a win. For 245 of them, Check's answer was compared with trying everything. All agreed, and the slowest answer took 0.4 s.
- About 2,000 opening or sparse bags, in native code. Where Check named several things, the first was taken out, and Check and Hint were asked again.
- Links that were cut short, junk, forged, opened twice, opened beside another tab, and left by Back. Storage that was full or blocked, and a clipboard that refused.
- Marks and contents by mouse, touch and keys, Undo's keys during the walk, and widths from 320 to 1,400 pixels.

No other browser was tried, and no real phone.

### Bugs

**1. After an edited link and a hint, Share makes a link that won't open.**

- Input: in a fresh browser, open `/?pack=1&bag=000304543000382000000100543000382000000100a500009000c5f5`. It's accepted, with 3 of 4 packed. Press Hint, which packs the bottle, and then Share. Open the copied link in another fresh browser. (The first link was made by hand, with a right checksum. The solution that it carries has the lying bottle given a quarter turn. No way was found to get here by play alone.)
- Right answer: 4 of 4 packed, just as shared, or else the first link is called damaged. The ticket says that "a link gives back exactly the packing that was shared", and expects links to be edited.
- What it did: Share said "Link copied." The link then said "That link is damaged.", and showed pack 1 as found. Reloading before Share doesn't help.

**2. A second Check wipes the marks that stayed, though the bag hasn't changed.**

- Input: in pack 488, tip out. Drop the unhinged crown in the bottom left corner, and the cheese, as wedges, on it from the second column. That's `/?pack=488&bag=00020004300084410091c2245b`. Check marks the crown and the cheese. Take out the crown, and the cheese stays marked. Press Check again.
- Right answer: the cheese is still marked. README.md keeps marks "until the bag next changes, or the pack is started over", and this Check has found nothing against them. The player has paid a star for that advice, and it still holds, since Hint then takes out the cheese.
- What it did: it said "It’s too early to tell.", and nothing was marked. The same happens with `/?pack=74&bag=0003009c54001e40008643004039ac2e`, after taking out the rope. It's rare: Check gave up in 3 of the 570 bags that had several marks.

### For the owner to decide

1. **The one Undo after a link is easily lost, and the player's own packing goes with it.** In pack 2, take out the eggs, and open `/?pack=2&bag=000000ff41d912`. Now look at another pack and come back, or open a second link in another tab, or open the same link again in this tab. Undo no longer leads to the 3 of 5 packed. A reload does the same. A tab that was already on pack 2 is no refuge, since it takes up the link's bag too. README.md allows all this, but it's close to what the ticket says must never happen. Should the packing that a link replaced be saved?
2. **Just looking at a friend's link can cost a star.** Solve pack 1 by hand, and don't walk yet. Open a link from someone who pressed Check, and Undo. The walk with your own packing now earns two stars. Only Start over clears that, and the link's news gives no warning. It's deliberate, but the ticket doesn't ask for it. The reverse is possible too: Share, Check, Start over and open your own link, and the checked packing is back, in line for three stars.
3. **A mistyped pack number isn't always noticed.** Change the 2 in the link above to a 7, and it empties pack 7, saying "You take up the packing from the link." The ticket allows that, but README.md's rule calls a mistyped link damaged. And a link that's cut before the end of `&bag` opens as a plain address, with no news.
4. **A mark can stay on a thing that needn't go.** At `/?pack=10&bag=000200063200801300294e413a`, Check names the crown and the cheese, and Hint empties the bag. But take out just the crown, and Check says "This can be finished.", though the cheese was still marked until then. README.md only promises the fewest when five or fewer would be on the ground.
5. **On a phone on its side, the news is below the screen.** At 740 by 340, Share seems to do nothing, and "That link is damaged." isn't seen without scrolling.
