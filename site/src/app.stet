// A game in which the player finds out where a cat lives, from where it lies in its sunbeam.
import ./game
import ./views/model { Model }
import ./views/snapshots { Snapshots }

view Page() {
  <div class="page dark">
    <header>
      <h1>"Where Does the Cat Live?"</h1>
      <p class="muted">"No. {game.number}, {game.name}"</p>
    </header>
    <main key={game.number}>
      <Snapshots/>
      <Model/>
    </main>
  </div>
}
