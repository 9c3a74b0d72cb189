# Where Does the Cat Live?

A cat sleeps in the middle of the sunbeam from one window. From a few snapshots of it, work out the
room's latitude, the date, and which way the window faces.

1. Pick a time of day, and ask for a snapshot.
2. Click on the cat to mark its place on the tiles.
3. Turn the model room's three dials until its sunbeam lands on every mark.
4. Say "This is the place", and watch a year of naps sweep across the floor.

Each snapshot and each wrong answer is a clue, and so is the chart, which shows the homes that fit
your marks. Two clues or fewer earn three paws. There are 999 cats in 59 cities, and a link such as
`?cat=42` gives everyone the same one. Progress is saved in the browser.

The page is written in Stet, whose pages are experimental. It has been tried only in Chromium.

    stet run --watch    # serves the page, and needs Node 22.15 or later
    stet test           # runs the tests, some of them in Chromium
    stet prove          # proves the claims
    stet release        # writes the site to site/dist

## The rules that it keeps

These are proved.

- **Any answer with practically the same track is accepted, and no other.** That means that at every
  minute when either room has a cat on its floor, the middle of the other's beam is within 10 cm of
  it. The true home always passes, and so does the twin date on the other side of the solstice. A
  model in which the cat never lies down always fails.
- **A room with under four hours of naps is never dealt.** Each comes with a time at which the cat
  is in, for its postcard, and is at its city's latitude.
- **The cat is at the middle of the beam** whenever that's on the floor and clear of the walls, and
  otherwise it's out. That "clear" means 15 cm is only tested.
- **An open case is charged one clue for a new snapshot or a new wrong answer,** and nothing for a
  repeated one, a mark or a right answer. No move changes a case that's over.
- **The time that's picked to explain a wrong answer** is one at which the two rooms do disagree.

The proofs take the beam's position as given. These are only tested.

- **That the sun and the beam are in the right place.** They're compared with well-known figures,
  and with others that were worked out separately.
- **That the snapshots and the model have the same sun.** Both call `sun_at`, with a whole number of
  minutes from local noon, and a test compares the patches that they paint.
- That dealing finds a room, which is tried for all 999 cats.
- The distances to marks, the chart, the paws, the coach's advice, the year's figures, saving, and
  what the page draws or does with a click.

## What it simplifies

The Earth's orbit is a circle, so the sun can be a degree or so from an almanac's. There are no
clouds or leap days, and the window's wall has no thickness. The "middle of the sunlight" is where
the middle of the window lands, even if a wall cuts off part of the patch.

A sunbeam says nothing about longitude, so the city is only for show. Latitude and date can partly
make up for each other, so an accepted answer may be several degrees from the truth. Seasons have
their temperate names, even in the tropics.

## The code

It's all in site/src.

- rules/ has the sun, the room, dealing and judging, with no vars or views.
- art/ paints the canvases.
- game.stet and dials.stet have the page's state, and views/ has its parts.

Links and saved cases name a home only by its cat's number, so a change to the cities, the room or
the dealing changes what they mean.

It uses Stet's look, dialogs, toasts and icons. It leaves out extra/data_table, since the snapshots
and the cats are rows of pictures, and tooltips, since its hints have to show on a touch screen.
The dials don't use extra/gestures, which is for panning and zooming.
