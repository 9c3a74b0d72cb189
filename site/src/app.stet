import ./art/camera
import ./art/model_room { ModelRoom, paint_model_room }
import ./art/photo { Photo, paint_photo }
import ./rules/calendar { Minute, clock_text }
import ./rules/sun { Home }
import ./views/picture { Picture }

var minute: Minute = 0

view Page() {
  live model = ModelRoom { home: Home { latitude: 45, day: 80, facing: 180 }, minute: @minute }
  live photo = Photo { home: @model.home, minute: @minute, coat: :ginger }

  <main class="flow narrow">
    <Picture
      scene={@photo}
      width={camera.width}
      height={camera.height}
      aria-label="The real room"
      on.paint={paint_photo(value, @photo)}
    />
    <Picture
      scene={@model}
      width={camera.width}
      height={camera.height}
      aria-label="The model room"
      on.paint={paint_model_room(value, @model)}
    />
    <input type="range" aria-label="Time of day" min="-480" max="480" value={edit @minute}/>
    <p>{clock_text(@minute)}</p>
  </main>
}
