// The cats that the player has found, on a map and as portraits.
import widgets/dialog
import ../art/cat { paint_cat }
import ../art/pen { Pen, Point }
import ../art/world { paint_pin, paint_world }
import ../game
import ../rules/case { Case }
import ../rules/deal { deal }
import ./paws { Paws }
import ./picture { Picture }

pub view Passport(on.close) {
  <dialog.Dialog class="roomy" aria-label="Cats found" on.close={on.close()}>
    <h2>"Cats found"</h2>
    <Picture
      style.border-radius="8px"
      scene={game.solved}
      width={world.width}
      height={world.height}
      sharpness={4.0}
      aria-label="A map of their homes"
      on.paint={paint_homes(value, game.solved)}
    />
    if game.solved.is_empty() {
      <p>"None yet. Each cat that you find gets a pin on this map."</p>
    } else {
      <ul class="found">
        for case in game.solved key case.number { <Portrait case={case} on.visit={on.close()}/> }
      </ul>
    }
    <footer><button on.click={on.close()}>"Close"</button></footer>
  </dialog.Dialog>
}

fn paint_homes(pen: Pen, cases: [Case]) {
  paint_world(pen)
  for case in cases { _ = paint_pin(pen, deal(case.number).city, 2.5) }
}

view Portrait(case: Case, on.visit) {
  live puzzle = deal(case.number)

  <li>
    <a href="?cat={case.number}" on.click={on.visit()}>
      <Picture
        scene={@puzzle.coat()}
        width={120.0}
        height={68.0}
        aria-hidden="true"
        on.paint={paint_cat(value, @puzzle.coat(), Point(60.0, 33.0), 1.5)}
      />
      <b>{@puzzle.name()}</b>" "<small>{@puzzle.city.title}</small>
      <Paws count={case.paws()}/>
    </a>
  </li>
}
