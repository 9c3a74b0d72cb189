# Reviews

## 8 January 2027, of 7e73789

I read the rules, the state and the views, and played the built site in headless Chromium, with a
mouse, keys and touch. I found one bug.

### Bug: a double click that closes a dialog also turns the dial behind it

Each case starts with nothing saved, in a 1280 by 800 window. The two clicks are 150 ms apart.

- **Close, in "Your cats".** On cat 1, mark 12:00 and 15:00, pin 12:00, and slide the latitude to
  39°N. The dials read 39°N, 28 March, 187°, which is a right answer. Click "0 found", and
  double-click Close. The dials go to **46°S, 25 February, 7°**. "This is the place" is then refused,
  which is a third clue, and so costs a paw.
- **A card.** Give up on cats 2 and 3, and set cat 1 up in the same way. From cat 2, open the list,
  and double-click the words "Still looking" on Miso's card. Cat 1 opens at **31°S, 5 April, 7°**,
  and is still there after a reload. A single click opens it at 39°N, 28 March, 187°.
- **The chart.** On cat 1, mark 12:00 and 15:00, open the chart, and double-click "Try the best fit".
  The dials go to **61°S**, 14 September, 187°. A single click gives 39°N. On a 390 by 844 phone
  that's scrolled down to the dials, a double tap there left the window facing **7°**, not 187°.

A double click should leave the dials as a single click does. The ticket's rule, which README.md
repeats, is that looking at the list "changes no case, dial or pinned mark", and the best fit has been
paid for with a clue. The old setting is overwritten with no notice, and there's no undo.

Close did it at 1440 by 900 and 1920 by 1080 too, and so did "Back to the cat" in the help. A card
did it with the clicks 450 ms apart. Where a button such as "Chart (+1 clue)" was behind, it wasn't
pressed.

### For the owner to decide

I saw each of these. None breaks the spec, but each could hurt a player.

1. **A cat's number gives its city away, and the list now shows the pattern.** The cities repeat every
   59 cats. With No. 1 and No. 60 side by side in Lisbon, a player can guess that No. 119, which is
   "Still looking", is at 39°N, and it is. After the first 59 cats, every latitude is free.
2. **A "Still looking" card has no city, latitude or pin, and comes last,** though the ticket sorts all
   the cards by latitude. README.md says why. I'd keep it, since the place would be a free clue.
3. **One bad number hides a whole save.** With one of 999 cases numbered 1000, the page said "0 found",
   with its notice. The old text is kept, but only the browser's developer tools can bring it back.
   One bad dial resets the other cats' dials too, with no notice. I had to edit both saves by hand.
4. **Two tabs that save at the same instant lose a move, with no notice.** A script that asked for
   snapshots in two tabs at once kept 15 of 30. A person is unlikely to be that quick.
5. **With a pin in, there may be no latitude and date that land the rings.** On cat 53, mark 07:00 and
   11:00, and pin 11:00. At the real 14°S and 20 December, the widest gap is 5 cm, and the coach still
   says to slide, though that answer wins. By my own model of the sun, no other setting lands them,
   and this is the only such pin of 5,591.
6. **README.md's limits are as it says.** Cat 98, at 17°N, is won with 19°S. Cat 871, at 16°S, is won
   with 0°. Cat 989 refuses 261° at its real latitude and date, which costs a clue.

### Tried, with nothing wrong

- The ticket's cards, order, paws and pins, and its coach's words.
- The list with 999 cats, at four sizes down to 320 by 568: End, Home, a jump to the middle, turning
  the phone, and Tab through every card. It opened in under 0.1 s.
- Back and Forward with the list or the give-up question open, and giving up on a cat that another
  tab has just found.
- Double clicks on the snapshot, mark and answer buttons. Home, End and the page keys with a pin in.
- Odd `?cat=` values, full storage that's later freed, and putting an old save back.
- A case with all 961 snapshots, whose card takes 3 s to open. Six runs of some 150 random steps.
- In my own model, a pin on each whole-hour nap of every cat. The real latitude and date, with the
  window as the pin turns it, were always a right answer.
