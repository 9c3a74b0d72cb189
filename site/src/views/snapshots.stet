// The half of the page where the player asks for snapshots and looks at them.
import icons { Icon }
import widgets/toasts
import ../art/camera { spot_under }
import ../art/photo { Photo, paint_photo }
import ../art/postcard { paint_postcard }
import ../dials
import ../game
import ../rules/calendar { Minute, clock_text, earliest, latest }
import ../rules/case { Snapshot }
import ../rules/fit { Mark, gap, is_snug }
import ../rules/room { nap_at, reach }
import ./picture { Picture, pointer_in }
import ./slider { Slider }
import ./steady { Steady }

pub view Snapshots() {
  <section class="pane" aria-label="Snapshots">
    if game.snapshot is some(snapshot) {
      <Print key={snapshot.minute} snapshot={snapshot}/>
    } else {
      <Postcard/>
    }
    <Clock/>
    <ul class="album">
      for snapshot in game.case.snapshots { <Thumbnail snapshot={snapshot}/> }
      for slot in game.case.snapshots.size..2 {
        <li class="blank" aria-hidden="true">"Snapshot {slot + 1}"</li>
      }
    </ul>
  </section>
}

fn photo_at(minute: Minute) -> Photo {
  Photo { home: game.puzzle.home, minute, coat: game.puzzle.coat() }
}

view Postcard() {
  <div class="stage">
    <Picture
      scene={game.puzzle.coat()}
      aria-label="A postcard of {game.name}, asleep"
      on.paint={paint_postcard(value, game.puzzle.coat())}
    />
    <div class="greeting">
      <h2>"Greetings from somewhere!"</h2>
      <p>"This is {game.name}, who always sleeps in the very middle of our sunbeam."</p>
      <p>"You're sure to catch a nap at {clock_text(game.puzzle.tip)}."</p>
      <p>"Can you tell where we live?"</p>
    </div>
  </div>
}

view Print(snapshot: Snapshot) {
  live photo = Photo { ..photo_at(snapshot.minute), marks: game.marks }
  live description = match game.cat_in_snapshot {
    some(spot) => "{game.name} is asleep on {spot.tile_name()}"
    none => "{game.name} is out"
  }

  <div class="stage print" class.markable={game.cat_in_snapshot is not none} tabindex="-1">
    <div role="presentation" on.click={game.mark(spot_under(pointer_in(event, camera.width)))}>
      <Picture scene={@photo} aria-label="The snapshot" on.paint={paint_photo(value, @photo)}/>
    </div>
    <p class="tag"><b>{clock_text(snapshot.minute)}</b>" {@description}"</p>
    if game.cat_in_snapshot is some(spot) and snapshot.mark != spot {
      <button class="small" autofocus on.click={game.mark(spot)}>"Mark the cat"</button>
    }
  </div>
}

view Clock() {
  <div class="clock">
    <p class="reading"><small>"Sun time"</small>" "<b>{clock_text(game.minute)}</b></p>
    <Slider
      label="Time of day"
      reading={clock_text(game.minute)}
      setting={game.minute}
      low={earliest}
      high={latest}
      less="A minute earlier"
      more="A minute later"
      on.set={game.set_clock(value)}
      on.step={game.step_clock(value)}
    />
    <button
      class="primary"
      disabled={game.case.has_snapshot(game.minute)}
      on.click={game.ask_for_snapshot()}
    >
      <Icon name={icons.camera}/>"Ask for a snapshot"
    </button>
  </div>
}

view Thumbnail(snapshot: Snapshot) {
  <li class.pinned={dials.pinned_mark?.minute == snapshot.minute}>
    <button
      class="plain thumbnail"
      aria-pressed={game.snapshot?.minute == snapshot.minute}
      on.click={game.show_snapshot(snapshot.minute)}
    >
      <Picture
        scene={photo_at(snapshot.minute)}
        sharpness={0.4}
        aria-hidden="true"
        on.paint={paint_photo(value, photo_at(snapshot.minute))}
      />
      <b>{clock_text(snapshot.minute)}</b>" "
      <Fit snapshot={snapshot}/>
    </button>
    if snapshot.mark is some(spot) {
      <p class="height">"Sun {spot.sun_height()}° high"</p>
      <PinButton mark={Mark { minute: snapshot.minute, spot }}/>
    }
  </li>
}

view PinButton(mark: Mark) {
  live is_pinned = dials.pinned_mark == mark
  live verb = if @is_pinned { "Unpin" } else { "Pin" }

  fn toggle() {
    if @is_pinned { return dials.unpin() }
    if dials.pin_mark(mark) { return }
    toasts.show(
      "Your {clock_text(mark.minute)} mark can't be pinned, since no latitude and date put the "
        + "sunbeam there at that time. Is it on the cat?"
    )
  }

  <button class="plain pin" aria-label="{@verb} {clock_text(mark.minute)}" on.click={toggle()}>
    <Icon name={icons.pin}/>{@verb}
  </button>
}

view Fit(snapshot: Snapshot) {
  if snapshot.mark is some(spot) {
    mark = Mark { minute: snapshot.minute, spot }
    <span class="gap" class.snug={is_snug(dials.home, [mark])}>
      <Steady longest="{reach} cm off">
        if gap(dials.home, mark) is some(length) { "{length} cm off" } else { "far off" }
      </Steady>
    </span>
  } else if nap_at(game.puzzle.home, snapshot.minute) is none {
    <span>"no cat"</span>
  } else {
    <span>"unmarked"</span>
  }
}
