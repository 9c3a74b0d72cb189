// The navigator's chart, which does the searching for the price of one clue.
import widgets/dialog
import ../art/chart { candidate_near, paint_chart }
import ../dials
import ../game
import ../rules/sun { Home }
import ./picture { Picture, pointer_in }

pub view ChartDialog(on.close) {
  live shown = game.chart.shown

  fn try_out(home: Home?) {
    dials.set(home else return)
    on.close()
  }

  <dialog.Dialog class="roomy" aria-label="Navigator's chart" on.close={on.close()}>
    <h2>"Navigator's chart"</h2>
    <p>
      if not game.chart.has_any_fit {
        "No home on the dials fits these marks. Is each one on the cat?"
      } else if @shown.is_empty() {
        "No home is left, since your other clues rule out each one that fits these marks. Is every "
        "mark on the cat?"
      } else {
        "The brighter a latitude and date, the better they fit your marks. Pick one, and the dials "
        "are set to it, with the window turned to suit."
      }
    </p>
    <div
      class="stage"
      role="presentation"
      style.cursor="crosshair"
      on.click={try_out(candidate_near(pointer_in(event, chart.width), @shown))}
    >
      <Picture
        scene={(@shown, dials.home)}
        width={chart.width}
        height={chart.height}
        aria-label="Homes that fit the marks"
        on.paint={paint_chart(value, @shown, dials.home)}
      />
    </div>
    <footer>
      <button on.click={on.close()}>"Close"</button>
      <button class="primary" disabled={@shown.is_empty()} on.click={try_out(@shown.first()?.home)}>
        "Try the best fit"
      </button>
    </footer>
  </dialog.Dialog>
}
