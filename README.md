# Where Does the Cat Live?

This web page is a puzzle for geography fans. A cat sleeps in the middle of the sunbeam from one
window. From as few snapshots of it as you can, you work out the room's latitude, the date, and
which way the window faces. Those three make up its *home*, and you try them out on the dials of a
model room. There are 999 cats in 59 cities.

## Running it

The page is written in Stet, and needs Node 22.15 or later to serve it. The tests need Chromium.

    stet run --watch    # serves the page at http://127.0.0.1:8080
    stet prove          # proves the claims
    stet test --scripts # runs the tests, and the scripts in test/
    stet release        # writes the site to site/dist

To run one script by itself, build the site and say where it is:

    stet build
    SITE=site/tmp/site node test/paws.mjs

## Finding your first cat

1. Run `stet run --watch`, and open http://127.0.0.1:8080/?cat=1. A postcard introduces Miso.
2. The clock is at 12:00. Click "Ask for a snapshot", and then click the cat to *mark* its place.
3. Slide the clock to 15:00, ask for another snapshot, and mark the cat again. Arrow keys take
   single steps.
4. In the album of snapshots, click "Pin" under 12:00. The model's beam now stays on that mark, and
   the dials read 20°N, 3 February, 187° S.
5. Slide the latitude north to 39°N. The date follows to 28 March, and the *coach* at the foot of
   the page says "Your model fits every mark. Is this the place?"
6. Click "This is the place". The coach says "You found Miso with 2 clues!", and a year of naps
   sweeps across the floor.

Miso lives in Lisbon, and the date is really 14 September. Your answer wins because 28 March is that
date's *twin*, the other day on which the sun takes the same path.

## The rules, proved and tested

A proved rule holds for every input. But it relies on three things that are only tested: the
geometry of the sun, its beam and the gap to a mark; that the page makes just the move that's meant,
and shows the result rightly; and saving. No proof says that the code finishes.

### The room

These rules are proved.

- The cat is at the middle of the beam whenever that's on the floor and at least 15 cm from every
  wall. Otherwise it's out.
- A snapshot and the model are painted with the same sun, given the same home and minute.
- Every cat has four hours of naps or more, lives at its city's latitude, and is in at the time on
  its postcard.
- No cat naps before 04:00 or after 20:00, in any home.
- A day's *track* has every nap and no other, in order, and the year has the track of each day.

These are only tested.

- The sun, the beam and the year's figures agree with a second formula or with known values, and
  both rooms paint the patch to within 1.5 cm in the six homes that are tried.
- The clock runs from 04:00 to 20:00, and a click anywhere on the cat marks it.
- Each marked snapshot shows how high the sun stood, going by the mark.
- All 999 cats are dealt a room, and keep it.

### Answers and clues

A *case* is all that you've done to find one cat. It's open until you find the cat or give up. These
rules are proved.

- An answer is accepted just if, whenever either room has a cat, the middle of the other's beam is
  within 10 cm of it. The real home and its twin always pass, and a model with no naps never does.
- An open case pays one clue for a new snapshot, a new wrong answer or the first use of the chart. A
  repeat, a wrong answer's twin, a mark, a right answer and giving up are free.
- A solved case earns three paws for up to two clues, two for up to four, and otherwise one. No
  other case earns any.
- No move changes a case that's over, or another cat's case. Each changes only its own part of the
  case, and a mark only its own snapshot. No move drops a case, and no cat has two.
- Giving up needs a yes to a question, assuming Stet's experimental model of a page.

These are only tested.

- Each move is recorded in its case. That's proved for a snapshot alone.
- The cat that's given up on is the one that was asked about.
- Turning the dials is free, and a wrong answer can't be given again.

### The coach and the chart

A snapshot with no cat *rules out* a model whose cat is then 25 cm or more from every wall. A wrong
answer rules out itself and its twin. These rules are proved.

- An answer that would be accepted is never ruled out, unless the save has been edited by hand.
- Two homes that look the same in your snapshots get the same advice and chart, so neither gives
  anything away. But for a wrong answer or its twin, the coach may tell one time at which it's over
  10 cm out, and whether the cat is in then.
- What the coach says of the marks and the model is true, and is the same for a date and its twin.
  It points out a missing or stray mark first, and then always has a reason for a wrong answer.
- The coach says that a model fits only if it's 3 cm or less from every mark. If a snapshot rules
  that model out, it names the earliest such nap, and doesn't ask "Is this the place?".
- The chart tries every latitude and every pair of twin dates, each with one direction for the
  window. It keeps just those that come within 12 cm of every mark and aren't ruled out, best first.

These are only tested.

- You may still give an answer that a snapshot rules out.
- The chart's search finds the real latitude and date, and the chart says so if no home is left. For
  the first 60 cats, its best fit wins when three marks span the day's naps.
- The page doesn't show whether the dials are right. That's tried for one pair of cats.

### Pinning

In an open case, one mark at a time can be pinned. A latitude and date *hold* the mark if the window
can be turned to put the beam 3 cm off it or less. These rules are proved.

- Pinning makes no move in the case, so it costs no clue. It's refused only if nothing holds the
  mark.
- Each turn or step with a pin in leaves the beam 3 cm off the mark or less, and the pin showing.
- A turn of the latitude or the date goes to the nearest that holds, and on a tie to the one that's
  north or ahead. A step goes to the next that holds in its direction, if there is one. Dates count
  round the new year.

These are only tested.

- What holds is found by aiming the window, which then stays at the degree that's fewest whole
  centimeters off, and of those the nearest to the mark's direction.
- When the latitude turns, the date goes to the nearest run of days that hold, and in it to the day
  that's fewest whole centimeters off, the nearest on a tie. Pinning is a turn to the present
  latitude.
- The real latitude and date hold a mark on any nap of any cat.
- The pin goes by its own mark alone, so it may pass through homes that are ruled out.
- The map and the year shade out what doesn't hold, and the widest gap to any mark shows beside the
  latitude.
- The pin comes out when the window is turned by hand, a home is taken from the chart, its mark is
  moved or lost, or the case ends. That moves no dial, and putting the mark back doesn't put the pin
  back. Otherwise it's saved with the dials.

### Your cats

The button that counts the cats found opens this list. A cat is *begun* by asking for a snapshot or
giving up, and not by a visit or a turn of the dials. These rules are proved.

- Every cat that's been begun has exactly one card, and no other cat has any. A card has its case's
  paws, "Given up" or "Still looking".
- A finished case's card has its city. Those cards run from north to south, and then by number.
- An open case's card has no city and comes last, by number, so as not to give the latitude away.
- The map has dots for just the cards' cities, solid where a cat was found and otherwise hollow.

These are only tested.

- A card shows its cat's number and name, and any city's latitude. A click closes the list and goes
  to that cat.
- Looking at the list changes no case, dial or pin.
- The cards are in one column that fits a phone. Only those near the window are drawn, and scrolling
  reaches all 999.

### Links and saving

It's proved that the next cat, and the one that's resumed, is never one whose case is over, unless
all 999 are. An unfinished case is resumed before any new cat.

These rules are checked as the page runs.

- A save is read only if its numbers are in range, no cat has two cases, and no case has the same
  snapshot twice.
- A mark shows as pinned only if the case is open, the mark is still there, and the beam is 3 cm off
  it or less. It's proved that this check lets nothing else through.
- A dial's setting must be in range, and an answer must be judged against its own cat's home.

These are only tested.

- A link such as `?cat=42` gives everyone the same cat. Without one, the page opens the latest
  unfinished case, or else the next cat, and puts it in the address. A reload or Back stays with it.
- Progress is saved in the browser, and tabs share it. Play goes on if storage is full.
- Old saves still open, and one that paid for a wrong answer's twin keeps its count.
- If a save can't be read, the page starts afresh, keeps the old text, and says so in a notice that
  stays until it's dismissed. The notice comes on each visit until a move is saved, which puts the
  old text under `cases.unread`. Turning a dial isn't a move.

### The controls and the screen

A dial, the pin or a mark changes only by what you aimed at it. These rules are only tested, with
emulated touches.

- A slider's buttons and the arrow keys take one step. The buttons go on round the year and the
  compass. The keys stop at a slider's ends, except on the date while a pin is in.
- Turning a dial or the clock moves none of them on the screen, and leaves the coach's words in
  sight, in windows from 320 to 1430 px wide. An open case keeps room for the coach's longest
  advice, which coach.stet names, and for the album's longest gap.
- A finger sets a slider as it lifts, or once it has gone over 16 px along it, and less far across.
  A touch that scrolls the page, stops it from coasting or is interrupted leaves the slider alone.
- A dial's picture turns as soon as a finger or the main mouse button presses it, and never scrolls
  the page. A drag goes by where the picture was then, even if the page scrolls.
- For half a second, a press within 30 px of the last is dropped if something else has come to be
  where that one landed, as when a dialog has closed. Quick presses on one button all count.
- An earned paw is solid and the rest are hollow.
- The words can be read in Chromium's two high contrast themes, where the album takes the theme's
  colors and outlines the chosen snapshot.
- Every picture comes back by itself after the browser's graphics have restarted.

## Its limits

- **The sky is simplified.** The Earth's orbit is a circle, so the sun can be a degree or so from an
  almanac's. There are no clouds or leap days, and even the tropics have four seasons. Longitude
  plays no part, so the city is only for show.
- **So is the room.** The window's wall has no thickness. The middle of the beam is where the middle
  of the window lands, even if a wall cuts off part of the patch. So the cat can be out with a
  square meter of sunlight on the floor.
- **An answer that's far from the truth can win,** since latitude and date partly make up for each
  other. Cat 98 lives at 17°N on 1 June, and accepts 19°S on 6 December facing 307°, 36° away. At
  least 225 cats accept an answer that's 10° or more out, and 97 one across the equator.
- **The length of the naps doesn't count.** Cat 871 naps for 244 minutes, and accepts 0° on 11
  September facing 354°, which has 113.
- **The coach's hints on what to try may not work,** and a model that fits can still be refused. The
  chart's best fit can be wrong too, if the marks are few or close together.
- **The chart's direction can be a few degrees out** if the marks are near the window. If that home
  is ruled out, its place goes dark, even if it's the real one. With one mark at 12:31, cat 989's
  real place offers 261° for 259°, which is refused. The right answer can still be set on the dials.
- **Sliding the latitude doesn't always land the other rings,** which show the model's beam at the
  other marks' times. You may have to try the other dates that hold, as the coach says. With one
  pair of marks each, 9 of the first 150 cats needed that.
- **With a pin in, there may be no setting that lands every ring.** On cat 53, with 07:00 and 11:00
  marked and 11:00 pinned, the real 14°S and 20 December leave a gap of 5 cm. The coach still says
  to slide, though that answer wins.
- **The cities repeat every 59 cats,** so other cards can tell you where an open case's cat lives.
- **Two tabs that save at the same instant can lose a move.**
- **One saved dial that can't be read resets every cat's dials,** with no notice.
- **A finger that stops the page from coasting turns the map, the year or the compass** if it lands
  on one.
- **Where marks crowd together, some labels are left out.** A time moves aside, with a line to its
  mark, or is dropped if there's no room. An hour's number gives way to the times. It's tested that
  no time overlaps another label.
- **The released site works only at the top of its host.**
- **The page has been tried only in Chromium,** and Stet's pages are experimental.

## The code

The page is all in site/src, and each file's tests are beside it.

- rules/ has the game's rules and their claims, with no vars or views.
- game.stet and dials.stet have the page's state, views/ has its parts, and art/ paints the
  canvases.
- second_press.stet drops the stray half of a double click, for the whole page.
- helpers/ has the moves, readings, pixels and gestures that the page tests share.

The scripts in test/ play the built site, for what a page test can't do.

In views/, draw a slider as a `Range` and a canvas as a `Picture`, and put words that a dial can
make wrap in a `Steady`. Those keep the rules under "The controls and the screen".

Links and saves name a home only by its cat's number, so rules/deal.tests fails if a change to the
cities, the room or the dealing moves a cat.

The page uses Stet's look, dialogs, toasts and icons. It leaves out extra/data_table, since the
snapshots and the cats are rows of pictures, and tooltips, since its hints have to show on a touch
screen. The dials don't use extra/gestures, which is for panning and zooming.
