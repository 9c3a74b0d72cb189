# Where Does the Cat Live?

A cat sleeps in the middle of the sunbeam from one window. From a few snapshots of it, work out the
room's latitude, the date, and which way the window faces.

1. Pick a time of day, and ask for a snapshot.
2. Click on the cat to mark its place on the tiles.
3. Pin a mark and slide the latitude, or turn all three dials, until the model room's sunbeam lands
   on every mark.
4. Say "This is the place", and watch a year of naps sweep across the floor.

Each snapshot and each wrong answer is a clue, and so is the chart, which shows the homes that fit
your marks. Two clues or fewer earn three paws. There are 999 cats in 59 cities, and a link such as
`?cat=42` gives everyone the same one. Progress is saved in the browser. Without such a link, the
page opens the latest case that's unfinished, or else the next cat, and puts it in the address.

A snapshot with no cat *rules out* a model whose cat is then 25 cm or more from every wall. Where
the coach would say that such a model fits every mark, it names that nap instead, though the answer
may still be given. A wrong answer rules out itself and its twin, which is the same latitude and
direction on the date with the same sun. The chart leaves out every home that's ruled out, and says
so if none is left.

The page is written in Stet, whose pages are experimental. It has been tried only in Chromium.

    stet run --watch    # serves the page, and needs Node 22.15 or later
    stet test --scripts # runs the tests, some of them in Chromium, and the scripts in test/
    stet prove          # proves the claims
    stet release        # writes the site to site/dist

## Pinning

Each marked snapshot shows how high the sun stood, going by the mark. In an open case, one mark at a
time can be pinned, for free. A latitude and date *hold* the pin if the beam is 3 cm off the mark or
less, with the window turned to the whole degree that aims it best. That's the degree that's fewest
whole centimeters off, and of those the nearest to the mark's direction. The window stays turned
that way, and the map and the year's dial shade out what doesn't hold.

- **Turning the latitude** goes to the nearest that holds, the northern on a tie. The date goes to
  the nearest run of days that hold, and in it to the one that's fewest whole centimeters off, the
  nearest on a tie. Pinning is a turn to the present latitude, and is refused if nothing holds.
- **Turning the date** goes to the nearest that holds. Dates are counted round the new year, and of
  two that are equally near, the one ahead is taken.
- **A step button or an arrow key** goes to the next setting that holds in its direction, or stays
  if there's none. The date goes on round the new year, by either.
- **The pin comes out** when the window is turned by hand, a home is taken from the chart, its mark
  is moved or lost, or the case ends. That moves no dial, and putting the mark back doesn't put the
  pin back. Otherwise it's saved with that cat's dials.

The pin goes by its own mark alone, so it may pass through homes that are ruled out. While it's in,
the widest gap to any mark shows beside the latitude.

## Your cats

The button that counts the cats found opens "Your cats", which has one card for each cat that's been
*begun*, by asking for a snapshot or giving up. A visit or a turn of the dials doesn't begin a cat.
Looking at the list is free, and changes no case, dial or pinned mark.

- **A card** has the cat's number and name, and its paws, "Given up" or "Still looking". Once the
  case is over, it has the city and its latitude too. A click closes the list and goes to that cat.
- **The cards run from north to south,** with the lower number first on a tie.
- **The map** has a dot for each city on the cards. It's solid if a cat has been found in that
  city, and otherwise hollow.
- **A cat that's still being looked for keeps its secret.** Its card has no city or latitude, it has
  no dot, and it comes after the cards that have a city, in order of number. Any of those would
  give the latitude away for free, even a place between two other cards.

The cards are in one column, and only those near the window are drawn, so a full list opens at once.

## The controls

A dial, the pin or a mark changes only by what the player aimed at it.

- **Turning a dial or the clock moves none of them on the screen.** In an open case the coach always
  takes the room of its longest advice, and each gap in the album that of the longest gap.
- **Scrolling sets no slider.** A finger sets one as it lifts, or once it has gone over 16 px along
  it, and less far across. A touch that scrolls the page, stops it from coasting or is interrupted
  leaves it alone.
- **A dial's picture turns as soon as it's pressed,** and never scrolls the page. A drag goes by where
  the picture was when it was pressed, even if the page then scrolls.
- **A double click or tap doesn't reach what its first half uncovers.** For half a second, a press
  within 30 px of the last is dropped if something else has come to be where that one landed, as when
  a dialog has closed or the page has scrolled. Quick presses on one button all count.

## What's shown

- **An earned paw is solid, and one that isn't is hollow,** so a score doesn't depend on color.
- **In high contrast,** the album takes the theme's colors, and the chosen snapshot is outlined.
- **Every picture comes back by itself** after the browser's graphics have restarted.

## The rules that it keeps

### Proved

These are proofs about the game's rules, and they share three gaps. Each of these is only tested:

- **The geometry:** where the sun is, where its beam lands, and how far that is from a mark.
- **The page:** that a click or a key makes the move that's meant and no other, and that the page
  draws and words the result rightly.
- **Saving.** Two tabs that save at the same instant can lose a move.

The proofs also don't say that the code always finishes.

**The room**

- **The cat is at the middle of the beam** whenever that's on the floor and at least 15 cm from every
  wall, and otherwise it's out.
- **A snapshot and the model are painted with the same sun,** given the same home and minute.
- **A room with under four hours of naps is never dealt.** Each is at its city's latitude, and has
  the cat in at the time on its postcard.
- **No cat naps before 04:00 or after 20:00,** in any home.
- **A day's track has every nap and no other,** in order, and the year has the track of each day.

**Answers and clues**

- **Any answer with practically the same track is accepted, and no other.** That means that at every
  minute when either room has a cat on its floor, the middle of the other's beam is within 10 cm of
  it. The true home always passes, and so does its twin. A model in which the cat never lies down
  always fails. A home that's far from the truth can pass too (see "Its limits").
- **An open case is charged one clue for a new snapshot, a new wrong answer or the first use of the
  chart,** and nothing for a repeat, a mark, a right answer or giving up.
- **Nobody pays again for a wrong answer or its twin,** and the coach says the same of both.
- **A solved case earns three paws for up to two clues,** two for up to four and otherwise one. No
  other case earns any.
- **An answer that would be accepted is never ruled out,** by a snapshot or by a wrong answer, unless
  the save's wrong answers have been edited by hand.

**Cases**

- **No move changes a case that's over, or another cat's case.** Each changes only its own part of
  the case, and a mark only its own snapshot. No move drops a case, and no cat has two. That a move
  is then recorded is proved for a snapshot, and only tested for the other moves.
- **The next cat, and the one that's resumed, is never one whose case is over,** unless all 999 are.
  A case that's been begun and not finished is resumed before any new cat.
- **The page gives up on a cat only after a yes** to a question. That it's the same cat that was
  asked about is only tested. This proof assumes Stet's experimental model of a page.

**The coach and the chart**

- **They give nothing away.** Two homes that look the same in the player's snapshots get the same
  advice and the same chart. The exception is a wrong answer that's been paid for, or its twin: the
  coach may tell one time at which it's over 10 cm out, and whether the cat is in then.
- **What the coach says of the marks and the model is true.** It points out a missing or stray mark
  first, and then always has a reason for a wrong answer. It says that a model fits only if the gap
  to every mark is 3 cm or less. It asks "Is this the place?" only if no snapshot rules that model
  out, and otherwise names the earliest that does. Its hints on what to try next may not work, and a
  model that fits can still be refused.
- **The chart tries every latitude and date, each with one direction for the window.** It keeps just
  those that are within 12 cm of every mark and aren't ruled out, best first, with one date standing
  for each pair of twins. That it picks a good direction, and so finds the real home, is only tested.

**Pinning**

- **Pinning a mark makes no move in the case,** so it costs no clue.
- **Each move with a pin in leaves the beam 3 cm off the mark or less,** and the pin showing.
- **The latitude or date that's turned goes to the nearest that holds,** or to the next for a step. A
  mark is refused only if nothing holds it. Finding which settings hold, by aiming the window, is only
  tested, and so is which date follows the latitude.

**Your cats**

- **Every cat that's been begun has exactly one card, and no other cat has any.** A card has its own
  case's outcome and paws, and its own cat's city once the case is over.
- **The cards with a city run from north to south,** and then by number.
- **An open case's card has no city,** and comes after those, by number. A player can still work the
  city out from other cards, since the cities repeat every 59 cats.
- **The map's dots are just the cities on the cards,** and are solid just where a cat was found.

### Checked as it runs

- A save is read only if its numbers are in range, no cat has two cases, and no case has the same
  snapshot twice. Otherwise the page starts afresh, keeps the old text, and says so in a notice
  that stays until it's dismissed. The notice comes on each visit until a move is saved, which
  puts the old text under `cases.unread`. Turning a dial isn't a move, and dials that can't be read
  are just reset.
- A mark shows as pinned only if the case is open, the mark is still there, and the dials hold it,
  3 cm off or less. That's checked whenever the dials or the case change, in each tab, and it's
  proved that the check lets nothing else through.
- A dial's setting has to be in range, and an answer has to be judged against its own cat's home.

### Only tested

- **That the sun and the beam are in the right place.** They're compared with well-known figures,
  and with a second formula at every minute, for generated homes and for extreme ones.
- **That both rooms show the patch where the sun puts it,** to 1.5 cm. That's tried for six homes,
  in both hemispheres and at odd minutes of the morning and the afternoon.
- **That every cat keeps its home,** so that links and saves go on meaning the same. All 999 are
  dealt, and compared with a digest. That also shows that dealing finds a room.
- That an open case's page doesn't show whether the dials are right, for one pair of cats that a
  snapshot can't tell apart, with a pin and without. The pin's rules are never given the home.
- **That the real latitude and date hold a pin that's on the cat.** That's tried for every nap of
  all 999 cats.
- That the window is aimed as well as any of its 360 degrees, and that each move with a pin goes
  where a slow model goes, for generated marks. The sun's height, the shading, and when the pin
  comes out are tried on the page.
- **That looking at the list changes no case, dial or pinned mark.** The save is compared before and
  after, on closing the list and on going to a cat by its card.
- **That a turn moves no dial, and leaves all of the coach's words in sight.** That's tried in windows
  from 320 to 1430 px wide. It relies on one piece of advice being the longest, which coach.stet names.
- **That scrolling, and the second half of a double click or tap, set nothing.** That's tried with ten
  strokes on each slider, and with each kind of control behind a dialog. The touches are emulated.
- **That the paws on the screen are the ones that were earned,** for each score, and that the page's
  words can be read in Chromium's two high contrast themes. Scripts read the screen's pixels for those.
- That the pictures on every screen come back, by crashing Chromium's graphics process.
- That the list fits a phone, and that scrolling reaches all 999 cards, in order.
- That the marks' times run into neither each other nor the hour numbers.
- That the chart finds the real latitude and date, for generated cats and marks. That its best fit
  is a right answer is tried for the first 60 cats, with three marks that span the day's naps. With
  fewer marks, or closer ones, it can be wrong.
- That the clock's slider reaches 04:00 and 20:00, that turning the dials costs no clue, that a
  wrong answer's button is disabled, and that an old save which paid for a twin keeps its count.
- That a click anywhere on the cat marks it, and that a reload or Back stays with the same cat.
- The year's figures, saving (with old saves, two tabs and full storage), the notice of a save that
  can't be read, and what the page draws or does with a click.

## What it simplifies

The Earth's orbit is a circle, so the sun can be a degree or so from an almanac's. There are no
clouds or leap days, and the window's wall has no thickness. The "middle of the sunlight" is where
the middle of the window lands, even if a wall cuts off part of the patch.

A sunbeam says nothing about longitude, so the city is only for show. Latitude and date can partly
make up for each other, so an accepted answer may be far from the truth, even by 36°. Seasons have
their temperate names, even in the tropics.

## Its limits

- **Only the track is judged, so an answer in the wrong hemisphere can win.** For cat 98, at 17°N on
  1 June, 19°S on 6 December facing 307° wins. At least 225 cats accept an answer that's 10° or more
  out, and 97 one across the equator.
- **Beams are compared, so the length of the naps doesn't count.** For cat 871, 0° on 11 September
  facing 354° wins with 113 minutes of naps, where the real cat has 244.
- **The cat is out when a wall cuts off the middle of the beam,** or comes within 15 cm of it, even
  with a square meter of sunlight on the floor.
- **The chart has one direction for each latitude and date.** Marks that are close to the window can
  leave that a few degrees out. If that home is then ruled out, its place goes dark, even where it's
  the real latitude and date. With one mark at 12:31, cat 989's real place offers 261° for 259°,
  which is refused. The right answer can still be set on the dials, and wins.
- **Sliding the latitude doesn't always land the other rings.** The date that follows is the best
  for the pin alone, so the player may have to try the other dates that hold. With one pair of marks
  for each of the first 150 cats, 9 needed that. The coach says that the date may need turning too.
- **With a pin in, there may be no setting that lands every ring.** On cat 53, with 07:00 and 11:00
  marked and 11:00 pinned, the real 14°S and 20 December leave a gap of 5 cm. The coach still says to
  slide the latitude, though that answer wins.
- **One saved dial that can't be read resets every cat's dials,** with no notice.
- **The released site works only at the top of its host.** In a folder, it's blank.
- **A finger that stops the page from coasting turns a dial's picture if it lands on one,** as any
  other press there does.
- **Where marks crowd together, some labels are left out.** A time moves aside, with a line to its
  mark, and is dropped if there's no room nearby. An hour's number gives way to the times.

## The code

The page is all in site/src.

- rules/ has the sun, the room, dealing, judging, ruling out, pinning and the list's cards, with no
  vars or views.
- art/ paints the canvases.
- game.stet and dials.stet have the page's state, and views/ has its parts.
- second_press.stet drops the stray half of a double click, for the whole page.

In views/, draw a slider as a `Range` and a canvas as a `Picture`, and put words that a dial can make
wrap in a `Steady`. Those keep the rules under "The controls" and "What's shown". The scripts in test/
play the built site, for what a page test can't do: forced colors, a flick and a graphics restart.

Links and saved cases name a home only by its cat's number, so a change to the cities, the room or
the dealing can change what they mean. rules/deal.tests fails if it moves a cat.

It uses Stet's look, dialogs, toasts and icons. It leaves out extra/data_table, since the snapshots
and the cats are rows of pictures, and tooltips, since its hints have to show on a touch screen.
The dials don't use extra/gestures, which is for panning and zooming.
