# Reviews

## 2027-01-08, of commit 8810bbc

I played the built page in Chromium, by mouse, keys and emulated touch.

- Fifteen random outfits, three for each traveler, in four window sizes, with photos and reloads. A separate judge, given only the captions, agreed on every tangle, replay, boarding, star and count of orders. Each was then skipped as practice, and opened as dealt with no clues.
- Two tabs and two windows on one outfit, hidden and closed tabs, Back and Forward, double clicks, drags that end outside the list, a held row during a dialog or a resize, mangled links, and storage that's full or blocked.
- 5,000 deals, through a test that isn't committed. All finished, in seconds.

I found no way to skip a first go's turn, to earn stars in practice, or to have a right order faulted. There are three bugs, all in which round or order comes back.

### Bugs

Milo's link is `?traveler=milo&outfit=1`. Each case starts with nothing saved.

**1. Looking at an older tab throws away a newer order, even one that's been handed in.**

- *Input:* In tab A, open Milo's link, watch the turn, and hand in blouse, pajama top, raincoat, vest. While it says "Here goes…", open the link in tab B, which hides A. In B, see the replay, choose "Fix my order", and arrange blouse, pajama top, vest, raincoat. Look at A for two seconds, press nothing, and close it. Reload B.
- *Right answer:* The list, in the mended order, as a reload gives if A isn't looked at. README.md says that a reload returns to the round "with its order". That tangle had been played out, and nothing was handed in after it.
- *What it did:* It went back to "Tangled at step 3!", and then to the list in the old, wrong order. The mended one was gone.
- *Also:* Hand in the mended order in B, close B while it says "Here goes…", let A reach its replay, and reload A. The right order was the last one handed in, and README.md says that it "stands" and "goes on to the same boarding". The reload gave the old replay and the old order, and Milo never boarded. The tangle was still counted only once.

**2. A round that's only looked at takes over the plain address.**

- *Input:* Open Milo's link, turn around, and leave while it says "Turning…" after glimpse 2. Open `?traveler=priya&outfit=3`, watch the turn, and move a garment. The plain address now returns to Priya. Open Milo's link, which is paused at glimpse 3, and press nothing. Open the plain address.
- *Right answer:* Priya's list. README.md says that the plain address returns to the round played last, and "a round that's only looked at doesn't count as played".
- *What it did:* It opened Milo, at "Glimpse 3 of 3". Priya's round was still saved, but a player would need its address to get back to it.

**3. A tab that plays on as practice loses its outfit at a reload, unless it was opened by a link.**

- *Input:* In tab A, open the plain address and watch the turn. Open the plain address in tab B, which joins that round. In B, choose "New outfit" and give up. In A, move a garment, and reload.
- *Right answer:* The same outfit's introduction, as practice, which is what a tab with Milo's link gets. README.md says that "the other plays on as practice, and a reload there starts the outfit afresh".
- *What it did:* It dealt another outfit as a first go. The address still said `?playing=milo-808852`, and "Turn around" started `milo-263981`.

### For the owner to decide

These follow from README.md or look deliberate, but could hurt a player. I tried each.

- **Moves aren't saved while another tab's order is waiting to play out.** With two tabs at Milo's list, hand in a wrong order in one and close it at once. Rearrange the other, and reload it. It plays the closed tab's order, and the rearranging is lost. Here "an order that was handed in stands" wins over "a reload returns to it with its order".
- **With full storage, nothing says that the round isn't being saved.** A reload at the list went back to the introduction. The only warning comes at boarding, when the stars can't be saved.
- **The last glimpse counts as seen from its first frame.** Choose a portrait just as Milo's glimpse 3 begins, so that the question covers its labels, and give up. Practice can then skip, and a tangle says "You saw it in glimpse 3". "Got it" needs 0.8 seconds.
- **Two wrong orders at the same instant count as one tangle.** That happened five times in five, with two windows pressed by a timer. It's the lost save that README.md warns of, and a person could hardly do it.
- **Zooming in far doesn't enlarge the text.** In a window of 320 by 180, which is 1280 by 720 at 400%, the base text shrinks to 9 pixels, so it looks as it does at 225%.

## 2027-01-08, a second look, of commit 7f2e2a0

I found no new bug. The code hasn't changed since the review above, so its three bugs are still open. I played the released page in Chromium, and looked where that review didn't:

- **The pictures.** 287 close-ups from 61 outfits, which cover every traveler at every spot. Each label pointed at its own garment.
- **Long sessions.** Twelve rounds, six to a tab with no reload, half of them with reduced motion. They had 85 tangles, 17 in one round, and each was at the right step and named an overlap from the captions. At 242 points, the stage, list and clues matched what a fresh load drew.
- **The list.** About 1,500 random drags, taps and bursts of keys, with a second finger, a wheel or a key during a drag. Whenever no row was out of its place, the order on screen was the saved one. Nothing panicked.
- **Windows and settings.** Seven of Edna's screens in 286 window sizes, with nothing cut off sideways and no button out of the window. Also large text, a minimum font size, forced colors, the names that a screen reader gets, and where the focus goes after giving up.
- **Odd conditions.** A frozen tab, damaged stars, a refused clipboard, a processor slowed twelve times, and fifteen odd addresses, each with a reload. The slowest of 150 deals loaded in about a tenth of a second.

Touch was emulated, and I used no other browser and no real screen reader.

### For the owner to decide

These follow from README.md or look deliberate, but could hurt a player. I tried each.

- **An outfit that's given up can't be practiced, unless the player has its link.** From the plain address, choose Otto, turn around, and give up. The question says "You could play Otto's outfit again only as practice", but a link is offered only at boarding. The round's own address, `?playing=otto-18731`, then deals a new outfit for Milo. So the outfits that most need practice are the ones that can't be opened again.
- **A friend can get a different outfit, and not be told.** That `?playing=…` address, copied from the address bar during the round, gave Milo in a browser with nothing saved. `?traveler=milo&outfit=1.`, with a sentence's period caught in it, dealt Milo a random outfit. Both look like any other introduction.
- **A minimum font size cuts words off.** README.md names this gap. At 20 pixels, in a window of 1280 by 650, the clues and marks lose the ends of their garments' names unless they're scrolled sideways, and the pass loses its count of photos. At 640 by 360, the end of a long sentence about a glimpse needs scrolling too. A larger default text size, of 24 pixels, was fine on a phone.
- **The notice that stars couldn't be saved covers the buttons.** With full storage at 360 by 640, it hides "New outfit" and "Next", and stays over "Turn around" and "Pause" in the next round, until it's dismissed.
- **The released site works only at the top of a host.** Served from a folder, site/dist is a blank page. That's Stet's default, and README.md doesn't mention it.
