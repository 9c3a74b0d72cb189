// What takes the place of the snapshots once a case is over.
import ../game
import ../rules/calendar { date_text, twin_day }
import ../rules/words { home_text, season_of }
import ./paws { Paws }
import ./year_sweep { YearSweep }

pub view Ending() {
  <section class="pane ending" aria-label="The cat's home" tabindex="-1" autofocus>
    <YearSweep/>
    <Address/>
  </section>
}

view Address() {
  live home = game.puzzle.home

  <div class="address">
    <header>
      <h2>"{game.name} lives in {game.puzzle.city.title}, {game.puzzle.city.country}"</h2>
      <Paws count={game.case.paws()}/>
    </header>
    <p class="truth">
      "It's {season_of(@home).name}: "<b>{home_text(@home)}</b>"."
      if twin_day(@home.day) != @home.day {
        " The sun takes the same path on {date_text(twin_day(@home.day))}."
      }
    </p>
    if game.case.status is :solved(answer) {
      <p class="yours">
        if answer == @home {
          "You had it exactly."
        } else {
          "You said {home_text(answer)}, which makes practically the same track."
        }
      </p>
    }
  </div>
}
