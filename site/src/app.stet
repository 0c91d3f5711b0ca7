import icons { Icon }
import ./gauges { Gauges }
import ./play
import ./room_picker { RoomPicker }
import ./rules/rooms { advice_for }
import ./toolbox { Toolbox }
import ./verdict { Verdict }
import ./wall { Wall }

view Page() {
  <main class="game dark">
    <h1>"The Bubble " <em>"Under the Wallpaper"</em></h1>
    <p class="advice"><b>"{play.room.title}. "</b> {advice_for(play.room)}</p>
    <div class="stage">
      <Wall/>
      <div role="status">
        if play.job.is_over() { <Verdict/> }
      </div>
    </div>
    <Toolbox/>
    <Gauges/>
    <RoomPicker/>
    <footer>
      <button class="ghost small" on.click={play.hang(play.room)}>
        <Icon name={icons.rotate_ccw}/>
        "Rehang"
      </button>
    </footer>
  </main>
}
