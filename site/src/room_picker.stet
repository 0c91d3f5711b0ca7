// A swatch for each room. Picking one hangs a fresh sheet there.
import ./clicks { click_on_button }
import ./play
import ./rules/rooms { Room }
import ./wall

pub view RoomPicker() {
  <nav class="rooms" aria-label="Rooms">
    for room in Room.all {
      best = play.scores.value.best_in(room)
      stars = best?.stars else 0
      <button
        class="plain"
        aria-pressed={room == play.room}
        on.click={wall.hang(room, click_on_button(event))}
      >
        <span class="swatch swatch-{room.name}"></span>
        <b>{room.title}</b>
        <span class="best">
          <span class="stars" role="img" aria-label="{stars} of 3 stars">
            {"★".repeat(stars) + "☆".repeat(3 - stars)}
          </span>
          if best is some(score) { " " <span class="time">"{score.seconds} s"</span> }
        </span>
      </button>
    }
  </nav>
}
