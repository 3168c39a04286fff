# Reviews

## 2027-01-08, of commit 8810bbc

I played the built page in Chromium, by mouse, keys and emulated touch.

- Fifteen random outfits, three for each traveler, in four window sizes, with photos and reloads. A separate judge, given only the captions, agreed on every tangle, replay, boarding, star and count of orders. Each was then skipped as practice, and opened as dealt with no clues.
- Two tabs and two windows on one outfit, hidden and closed tabs, Back and Forward, double clicks, drags that end outside the list, a held row during a dialog or a resize, mangled links, and storage that's full or blocked.
- 5,000 deals, through a test that isn't committed. All finished, in seconds.

I found no way to skip a first go's turn, to earn stars in practice, or to have a right order faulted. There are three bugs, all in which round or order comes back.

### Bugs

Milo's link is `?traveler=milo&outfit=1`. Each case starts with nothing saved.

**1. Looking at an older tab throws away a newer order, even one that's been handed in.**

- *Input:* In tab A, open Milo's link, watch the turn, and hand in blouse, pajama top, raincoat, vest. While it says "Here goes…", open the link in tab B, which hides A. In B, see the replay, choose "Fix my order", and arrange blouse, pajama top, vest, raincoat. Look at A for two seconds, press nothing, and close it. Reload B.
- *Right answer:* The list, in the mended order, as a reload gives if A isn't looked at. README.md says that a reload returns to the round "with its order". That tangle had been played out, and nothing was handed in after it.
- *What it did:* It went back to "Tangled at step 3!", and then to the list in the old, wrong order. The mended one was gone.
- *Also:* Hand in the mended order in B, close B while it says "Here goes…", let A reach its replay, and reload A. The right order was the last one handed in, and README.md says that it "stands" and "goes on to the same boarding". The reload gave the old replay and the old order, and Milo never boarded. The tangle was still counted only once.

**2. A round that's only looked at takes over the plain address.**

- *Input:* Open Milo's link, turn around, and leave while it says "Turning…" after glimpse 2. Open `?traveler=priya&outfit=3`, watch the turn, and move a garment. The plain address now returns to Priya. Open Milo's link, which is paused at glimpse 3, and press nothing. Open the plain address.
- *Right answer:* Priya's list. README.md says that the plain address returns to the round played last, and "a round that's only looked at doesn't count as played".
- *What it did:* It opened Milo, at "Glimpse 3 of 3". Priya's round was still saved, but a player would need its address to get back to it.

**3. A tab that plays on as practice loses its outfit at a reload, unless it was opened by a link.**

- *Input:* In tab A, open the plain address and watch the turn. Open the plain address in tab B, which joins that round. In B, choose "New outfit" and give up. In A, move a garment, and reload.
- *Right answer:* The same outfit's introduction, as practice, which is what a tab with Milo's link gets. README.md says that "the other plays on as practice, and a reload there starts the outfit afresh".
- *What it did:* It dealt another outfit as a first go. The address still said `?playing=milo-808852`, and "Turn around" started `milo-263981`.

### For the owner to decide

These follow from README.md or look deliberate, but could hurt a player. I tried each.

- **Moves aren't saved while another tab's order is waiting to play out.** With two tabs at Milo's list, hand in a wrong order in one and close it at once. Rearrange the other, and reload it. It plays the closed tab's order, and the rearranging is lost. Here "an order that was handed in stands" wins over "a reload returns to it with its order".
- **With full storage, nothing says that the round isn't being saved.** A reload at the list went back to the introduction. The only warning comes at boarding, when the stars can't be saved.
- **The last glimpse counts as seen from its first frame.** Choose a portrait just as Milo's glimpse 3 begins, so that the question covers its labels, and give up. Practice can then skip, and a tangle says "You saw it in glimpse 3". "Got it" needs 0.8 seconds.
- **Two wrong orders at the same instant count as one tangle.** That happened five times in five, with two windows pressed by a timer. It's the lost save that README.md warns of, and a person could hardly do it.
- **Zooming in far doesn't enlarge the text.** In a window of 320 by 180, which is 1280 by 720 at 400%, the base text shrinks to 9 pixels, so it looks as it does at 225%.
