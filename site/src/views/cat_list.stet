// "Your cats": those that the player has begun, on a map and as cards.
import widgets/dialog
import ../art/cat { paint_cat }
import ../art/pen { Pen, Point }
import ../art/world { paint_city_dot, paint_hollow_city_dot, paint_world }
import ../game
import ../rules/cards { Card, CityDot, dots_of }
import ../rules/deal { coat_of, name_of }
import ../rules/words { latitude_text }
import ./paws { Paws }
import ./picture { Picture }

const dot_radius = 2.5

pub view CatList(on.close) {
  live dots = dots_of(game.cards)

  <dialog.Dialog
    class="roomy"
    style.padding-bottom="0"
    aria-label="Your cats"
    on.close={on.close()}
  >
    <h2 tabindex="-1" autofocus>"Your cats"</h2>
    <Picture
      style.border-radius="8px"
      scene={@dots}
      width={world.width}
      height={world.height}
      sharpness={4.0}
      aria-label="A map of their homes"
      on.paint={paint_homes(value, @dots)}
    />
    if game.cards.is_empty() {
      <p>"None yet. Each cat that you begin will be listed here."</p>
    } else {
      <ul class="cards">
        // Painting all 999 would take seconds, so only the cards near the window are drawn.
        for card in game.cards row_height 64 { <CatCard card={card} on.visit={on.close()}/> }
      </ul>
    }
    <footer><button on.click={on.close()}>"Close"</button></footer>
  </dialog.Dialog>
}

fn paint_homes(pen: Pen, dots: [CityDot]) {
  paint_world(pen)
  for dot in dots {
    if dot.is_solid {
      _ = paint_city_dot(pen, dot.city, dot_radius)
    } else {
      paint_hollow_city_dot(pen, dot.city, dot_radius)
    }
  }
}

view CatCard(card: Card, on.visit) {
  live coat = coat_of(card.number)

  <li class="entry">
    <a href="?cat={card.number}" on.click={on.visit()}>
      <Picture
        scene={@coat}
        width={120.0}
        height={68.0}
        aria-hidden="true"
        on.paint={paint_cat(value, @coat, Point(60.0, 33.0), 1.5)}
      />
      <span class="words">
        <b>"No. {card.number}, {name_of(card.number)}"</b>" "
        if card.city() is some(city) {
          <small>"{city.title}, {latitude_text(city.latitude)}"</small>" "
        }
      </span>
      match card.outcome {
        :found(_, paws) => <Paws count={paws}/>
        :given_up(_) => <i>"Given up"</i>
        :still_looking => <i>"Still looking"</i>
      }
    </a>
  </li>
}
