# Reviews

The four bugs below have since been mended, and so has the swipe that set a slider. The owner accepts
the other points as limits.

## 8 January 2027, of 7e73789

I read the rules, the state and the views, and played the built site in headless Chromium, with a
mouse, keys and touch. I found one bug.

### Bug: a double click that closes a dialog also turns the dial behind it

Each case starts with nothing saved, in a 1280 by 800 window. The two clicks are 150 ms apart.

- **Close, in "Your cats".** On cat 1, mark 12:00 and 15:00, pin 12:00, and slide the latitude to
  39°N. The dials read 39°N, 28 March, 187°, which is a right answer. Click "0 found", and
  double-click Close. The dials go to **46°S, 25 February, 7°**. "This is the place" is then refused,
  which is a third clue, and so costs a paw.
- **A card.** Give up on cats 2 and 3, and set cat 1 up in the same way. From cat 2, open the list,
  and double-click the words "Still looking" on Miso's card. Cat 1 opens at **31°S, 5 April, 7°**,
  and is still there after a reload. A single click opens it at 39°N, 28 March, 187°.
- **The chart.** On cat 1, mark 12:00 and 15:00, open the chart, and double-click "Try the best fit".
  The dials go to **61°S**, 14 September, 187°. A single click gives 39°N. On a 390 by 844 phone
  that's scrolled down to the dials, a double tap there left the window facing **7°**, not 187°.

A double click should leave the dials as a single click does. The ticket's rule, which README.md
repeats, is that looking at the list "changes no case, dial or pinned mark", and the best fit has been
paid for with a clue. The old setting is overwritten with no notice, and there's no undo.

Close did it at 1440 by 900 and 1920 by 1080 too, and so did "Back to the cat" in the help. A card
did it with the clicks 450 ms apart. Where a button such as "Chart (+1 clue)" was behind, it wasn't
pressed.

### For the owner to decide

I saw each of these. None breaks the spec, but each could hurt a player.

1. **A cat's number gives its city away, and the list now shows the pattern.** The cities repeat every
   59 cats. With No. 1 and No. 60 side by side in Lisbon, a player can guess that No. 119, which is
   "Still looking", is at 39°N, and it is. After the first 59 cats, every latitude is free.
2. **A "Still looking" card has no city, latitude or pin, and comes last,** though the ticket sorts all
   the cards by latitude. README.md says why. I'd keep it, since the place would be a free clue.
3. **One bad number hides a whole save.** With one of 999 cases numbered 1000, the page said "0 found",
   with its notice. The old text is kept, but only the browser's developer tools can bring it back.
   One bad dial resets the other cats' dials too, with no notice. I had to edit both saves by hand.
4. **Two tabs that save at the same instant lose a move, with no notice.** A script that asked for
   snapshots in two tabs at once kept 15 of 30. A person is unlikely to be that quick.
5. **With a pin in, there may be no latitude and date that land the rings.** On cat 53, mark 07:00 and
   11:00, and pin 11:00. At the real 14°S and 20 December, the widest gap is 5 cm, and the coach still
   says to slide, though that answer wins. By my own model of the sun, no other setting lands them,
   and this is the only such pin of 5,591.
6. **README.md's limits are as it says.** Cat 98, at 17°N, is won with 19°S. Cat 871, at 16°S, is won
   with 0°. Cat 989 refuses 261° at its real latitude and date, which costs a clue.

### Tried, with nothing wrong

- The ticket's cards, order, paws and pins, and its coach's words.
- The list with 999 cats, at four sizes down to 320 by 568: End, Home, a jump to the middle, turning
  the phone, and Tab through every card. It opened in under 0.1 s.
- Back and Forward with the list or the give-up question open, and giving up on a cat that another
  tab has just found.
- Double clicks on the snapshot, mark and answer buttons. Home, End and the page keys with a pin in.
- Odd `?cat=` values, full storage that's later freed, and putting an old save back.
- A case with all 961 snapshots, whose card takes 3 s to open. Six runs of some 150 random steps.
- In my own model, a pin on each whole-hour nap of every cat. The real latitude and date, with the
  window as the pin turns it, were always a right answer.

## 8 January 2027, a second review, of 39e0c0f

I looked where the review above didn't: at small windows while a dial is being turned, at other
browser settings, and at the released JavaScript against my own model of the sun. It was all in
headless Chromium, with emulated phones. I found one bug that spoils play, and two small ones.

### Bug 1: the dials jump under the pointer just as the model fits, and the answer is lost

Each case starts with nothing saved. On cat 1, mark 12:00 and 15:00, pin 12:00, and scroll to the
foot of the page, which is where a phone shows all the dials clear of the coach.

- **Dragging on the map,** on a 390 by 844 phone or in a 1366 by 650 window. Drag slowly north from
  the equator, a pixel at a time. The latitude reads 36°N, 38°N, and then **61°N**. It should go on
  to 39°N or 40°N. At 38°N the model fits, and the dials drop by 33 px (20 px in the window). Further
  small moves flip between 39°N and 61°N. Let go at 61°N, and that's still there after a reload.
- **Touching the right place.** Press on the map at 39°N, and move one pixel sideways. The dials read
  **61°N, 17 June**, at both sizes.
- **The step button,** at 1366 by 650. Click the latitude's + 19 times, without moving the mouse. It
  should go from 20°N to 39°N. The 18th click gives 38°N, which wins, and the 19th gives **61°S,
  24 December, 7°**. "This is the place" is then refused, which is a third clue, and so costs a paw.
  Clicks 0.7 s apart do it too, so it isn't the double click above. On the phone, taps after 38°N miss.
- **With no pin,** on the phone. At 39°N facing 187°, a steady drag round the year reads 12 September,
  **4 October**, 14 September, **6 October**. On 14 September, the compass reads 186°, **191°**, 188°.

A dial should follow the pointer, and README.md says that a step "goes to the next setting that
holds". This strikes at the moment of success, for a player who is doing what the coach says.

The map did it at 360 by 740, 390 by 664, 412 by 915, 900 by 600 and 1024 by 600 too. It didn't at
768 by 1024, 1280 by 720 or 1280 by 800, or on the phone when scrolled 40 px short of the foot.

### Bug 2: in high contrast, every score shows as three paws

Turn on forced colors, as Windows' contrast themes do (I used Chromium's emulation). Give up on cat 3,
and its ending shows **three solid paws**, where it earned none. Find cat 1 with three clues, and its
ending and its card show **three**, where README.md's rule gives two. Earned and unearned paws look
just the same. The saved score is right.

### Bug 3: the pictures stay blank after the browser's graphics restart

With accelerated canvases, mark 12:00 on cat 1, and restart the graphics process, as a driver's reset
does (I used DevTools' `Browser.crashGpuProcess`). The browser restores all six canvases, but six
seconds later **both rooms, the thumbnail and the three dials are still blank**. They should be painted
again. Moving a slider brings back the model and the dials, but not the snapshot or its thumbnail.
No progress is lost.

### For the owner to decide

1. **On a phone, a swipe to scroll that starts on a slider also sets it.** With cat 1 pinned at 39°N,
   one on the latitude's slider scrolled the page and left 35°S. One on the window's left 89°, and
   took the pin out. Chromium's sliders work that way, but here there's no undo.
2. **The released site is blank unless it's at the top of its host.** Served from /games/cat/, it
   shows nothing. That's Stet's default, and README.md doesn't mention it.

### Tried, with nothing wrong

- All 999 cats in one tab, by Give up and "Next cat". The homes match the digest in deal.tests. By my
  model, each has 240 minutes of naps or more, is in at its postcard's time, and shows the right
  hours of naps in a year. There was no error or slowing down.
- 329 answers near the truth or its twin, for 100 cats that were marked at their first and last naps.
  The marks, verdicts, clues and paws all matched my model, as did the coach's word on whether the cat
  is in.
- The chart's best fit for 80 cats, with two early marks. It always had a nap at the postcard's time.
- Storage that's blocked altogether, which plays on with a notice. Back to a cached page after another
  tab has found its cat. "Challenge a friend".
- Double clicks and taps on "Next cat", "Give up" and the chart's button. Enter held on "Ask for a
  snapshot" and "Give up", and pressed again after an answer or "Next cat".
- A 24 px browser font on a phone, where scrolling still reaches all 999 cards. With the processor
  slowed six times, the chart opens in 0.6 s.
