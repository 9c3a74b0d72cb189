// The bar along the bottom, which says what to do next and takes the answer.
import browser
import icons { Icon }
import router
import widgets/dialog
import widgets/toasts
import ../dials
import ../game
import ../rules/advice { Advice, advise }
import ../rules/calendar { clock_text }
import ./chart_dialog { ChartDialog }
import ./steady { Steady }

// This is the longest advice by far, so a coach that has room for it has room for any.
const how_to_slide = "Slide the latitude until the other rings land on their crosses. "
  + "The date may need turning too. A ring is the model's sunbeam at that time."

pub view Coach() {
  live is_refused = game.case.is_open() and game.case.has_refused(dials.home)

  <footer class="coach" class.refused={@is_refused}>
    <p class="reading clues"><small>"Clues used"</small>" "<b>"{game.case.clues()}"</b></p>
    <p class="advice" role="status">
      match game.case.status {
        :open => <Steady longest={how_to_slide}>
          if @is_refused { <b>"Nobody home! "</b> }
          "{wording(advise(game.puzzle.home, game.case, dials.home))}"
        </Steady>
        :solved(_) => "You found {game.name} with {game.case.clues().with_noun("clue", "clues")}!"
        :given_up => "{game.name} slept through the whole search."
      }
    </p>
    <div class="actions">
      if game.case.is_open() {
        <button class="ghost" on.click={await reveal_home_if_sure()}>"Give up"</button>
        <ChartButton key={game.number}/>
        <button
          class.primary={game.marks.size > 1}
          disabled={game.marks.is_empty() or @is_refused}
          on.click={answer_and_show_why()}
        >
          <Icon name={icons.map_pin}/>"This is the place"
        </button>
      } else {
        <button on.click={await share()}><Icon name={icons.link}/>"Challenge a friend"</button>
        <button class="primary" on.click={router.push("?cat={game.next_cat}")}>
          "Next cat"<Icon name={icons.arrow_right}/>
        </button>
      }
    </div>
  </footer>
}

view ChartButton() {
  var is_open = false

  fn open() {
    game.use_chart()
    @is_open = true
  }

  <button disabled={game.marks.is_empty()} on.click={open()}>
    <Icon name={icons.compass}/>
    if game.case.has_used_chart { "Chart" } else { "Chart (+1 clue)" }
  </button>
  if @is_open { <ChartDialog on.close={@is_open = false}/> }
}

fn wording(advice: Advice) -> Text {
  match advice {
    :ask_first =>
      "Pick a time of day and ask for a snapshot. Each is a clue, so use as few as you can."
    :try_another_time => "The cat needs room in the very middle of a sunbeam. The postcard promised a nap at {clock_text(game.puzzle.tip)}."
    :mark_cat(minute) =>
      "Click on {game.name} in the {clock_text(minute)} snapshot, to mark the place."
    :move_mark(minute) =>
      "Your {clock_text(minute)} mark isn't on {game.name}. Click on the cat to move it."
    :ask_second =>
      "Many homes fit one mark. A second snapshot, hours from the first, will narrow them down."
    :turn_dials if dials.pinned_mark is none =>
      "Pin a mark in the album, for free. The model's sunbeam will then stay on it as you search."
    :turn_dials => how_to_slide
    :ruled_out_at(minute) => "Your model has a nap at {clock_text(minute)}, but your snapshot shows that {game.name} was out."
    :answer => "Your model fits every mark. Is this the place?"
    :refused_for_marks => "Your model doesn't fit all of your marks yet."
    :refused_for_nap(minute) =>
      "Your model has a nap at {clock_text(minute)}, when {game.name} is out."
    :refused_at(minute) => "Your model fits the marks, but it's wrong at {clock_text(minute)}."
  }
}

// If the coach names a time at which the answer is wrong, the clock goes there.
fn answer_and_show_why() {
  game.answer(dials.home)
  if advise(game.puzzle.home, game.case, dials.home) is :refused_at(minute) {
    game.set_clock(minute)
  }
}

fn reveal_home_if_sure() {
  detail = "You'll see where {game.name} lives, and earn no paws."
  is_sure = await dialog.confirm("Give up on this cat?", detail: detail, accept: "Show me")
  if not is_sure { return }
  game.give_up()
  game.set_clock(game.puzzle.tip)
  dials.set(game.puzzle.home)
}

fn share() {
  link = "{window.origin}{window.location.pathname}?cat={game.number}"
  if await Clipboard.write("Can you tell where {game.name} lives? {link}") {
    toasts.show("Copied a link to this cat.", kind: :success)
  } else {
    toasts.show("This browser wouldn't copy the link, which is {link}", duration: 0s)
  }
}
