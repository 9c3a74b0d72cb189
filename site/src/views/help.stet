import widgets/dialog
import ../rules/fit { snug }
import ../rules/track { tolerance }

pub view Help(on.close) {
  <dialog.Dialog class="roomy" aria-label="How to read a sunbeam" on.close={on.close()}>
    <h2 tabindex="-1" autofocus>"How to read a sunbeam"</h2>
    <p>
      "Ask for snapshots, mark the cat in each, and turn the dials until the model's sunbeam lands "
      "on every mark. Times are a sundial's, so the sun is highest at 12:00."
    </p>
    <p>
      "A mark tells you how high the sun stood, and only some latitudes and dates put it there. "
      <b>"Pin a mark"</b>" in the album, for free, and the rest are shaded out. Then slide the "
      "latitude until the other rings land on their crosses. The date and the window follow, to keep "
      "the beam within {snug} cm of the pin. If the rings won't quite land, try the other dates that "
      "are lit. Turning the window by hand takes the pin out."
    </p>
    <dl>
      <dt>"Hemisphere"</dt>
      <dd>
        "North of the tropics, the cat swings clockwise round the foot of the window as the day goes "
        "on. South of them, it goes the other way."
      </dd>
      <dt>"Latitude"</dt>
      <dd>
        "The lower the sun, the further the cat is from the window. At noon on an equinox, a cat "
        "that's two and a half tiles away lives at 45°."
      </dd>
      <dt>"Season"</dt>
      <dd>
        "The day's track is straight at an equinox. Outside the tropics, it curls round the "
        "window in summer, and away from it in winter."
      </dd>
      <dt>"Window"</dt>
      <dd>
        "This dial only swings the track round. Get its shape right, and then turn it into place."
      </dd>
    </dl>
    <p>
      "An answer is right if its sunbeam stays within {tolerance} cm of the real one whenever either "
      "has a cat in it. So a date's twin, the hollow knob on the year's dial, is just as good."
    </p>
    <p>
      "Each snapshot and each wrong answer is a clue, and so is the chart. Two clues or fewer earn "
      "three paws, up to four earn two, and any more earn one."
    </p>
    <footer><button class="primary" on.click={on.close()}>"Back to the cat"</button></footer>
  </dialog.Dialog>
}
