// A game in which the player finds out where a cat lives, from where it lies in its sunbeam.
import icons { Icon }
import widgets/dialog
import widgets/toasts
import ./game
import ./rules/case { Case }
import ./second_press
import ./views/cat_list { CatList }
import ./views/coach { Coach }
import ./views/ending { Ending }
import ./views/help { Help }
import ./views/model { Model }
import ./views/snapshots { Snapshots }

// Giving up can't be undone, so nothing on the page does it without a yes from the player.
claim before game.give_up() { dialog.confirm returned true }
claim never uses Case.give_up except [game.give_up]

view Page() {
  <div class="page dark">
    <Masthead/>
    <main key={game.number}>
      if game.case.is_open() { <Snapshots/> } else { <Ending/> }
      <Model/>
    </main>
    <Coach/>
    <dialog.ConfirmDialog/>
    <toasts.ToastList/>
  </div>
}

view Masthead() {
  var shows_help = false
  var shows_cat_list = false

  <header>
    <h1>"Where Does the Cat Live?"</h1>
    <p class="muted">"No. {game.number}, {game.name}"</p>
    <div class="tools">
      <button class="ghost small" on.click={@shows_help = true}>
        <Icon name={icons.sun}/>"How to play"
      </button>
      <button class="ghost small" on.click={@shows_cat_list = true}>
        <Icon name={icons.cat}/>"{game.solved.size} found"
      </button>
    </div>
  </header>
  if @shows_help { <Help on.close={@shows_help = false}/> }
  if @shows_cat_list { <CatList on.close={@shows_cat_list = false}/> }
}
