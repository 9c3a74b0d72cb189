// A game in which the player finds out where a cat lives, from where it lies in its sunbeam.
import widgets/dialog
import widgets/toasts
import ./game
import ./views/coach { Coach }
import ./views/ending { Ending }
import ./views/model { Model }
import ./views/snapshots { Snapshots }

view Page() {
  <div class="page dark">
    <header>
      <h1>"Where Does the Cat Live?"</h1>
      <p class="muted">"No. {game.number}, {game.name}"</p>
    </header>
    <main key={game.number}>
      if game.case.is_open() { <Snapshots/> } else { <Ending/> }
      <Model/>
    </main>
    <Coach/>
    <dialog.ConfirmDialog/>
    <toasts.ToastList/>
  </div>
}
