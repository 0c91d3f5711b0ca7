import browser
import icons { Icon }
import ./clicks { click_on_button }
import ./commands
import ./gauges { Gauges }
import ./help { Help }
import ./play
import ./presses
import ./room_picker { RoomPicker }
import ./rules/hanging
import ./rules/job { Job }
import ./rules/rooms { advice_for }
import ./rules/scores { Scores }
import ./sounds
import ./steering
import ./toolbox { Toolbox }
import ./verdict { Verdict }
import ./wall { Wall }

// The page can't get round the rules by making up a job, or spend or score by a second route.
claim never uses Job.new except [hanging.hang]
claim never uses Job.dab except [presses.begin]
claim never uses Job.prick except [presses.begin]
claim never uses Scores.record except [play.finish]
claim never uses Storage.set except [play.finish, play.toggle_slow_paste, sounds.toggle]

// A score has the stars and the time that a job gave.
claim before Scores.record(_, _, score) {
  Job.stars returned score.stars and Job.seconds_taken returned score.seconds
}

// A reload hangs a fresh sheet, so it shouldn't go back to where the page was scrolled.
task open_at_the_top { window.history.scroll_restoration = :manual }

fn key_down(event: KeyEvent) {
  commands.key_down(event)
  presses.key_down(event)
  steering.key_down(event)
}

fn key_up(event: KeyEvent) {
  presses.key_up(event)
  steering.key_up(event)
}

view Page() {
  <main
    class="game dark"
    on.keydown={key_down(event)}
    on.keyup={key_up(event)}
    on.pointerdown={presses.take_space_from_buttons()}
  >
    <h1>"The Bubble " <em>"Under the Wallpaper"</em></h1>
    <p id="advice" class="advice"><b>"{play.room.title}. "</b> {advice_for(play.room)}</p>
    <div class="stage">
      <Wall/>
      <div role="status">
        if play.job.is_over() { <Verdict/> }
      </div>
    </div>
    <Toolbox/>
    <Gauges/>
    <RoomPicker/>
    <footer>
      <button class="ghost small" on.click={wall.hang(play.room, click_on_button(event))}>
        <Icon name={icons.rotate_ccw}/>
        "Rehang"
      </button>
      <button class="ghost small" on.click={commands.run(:toggle_sound)}>
        <Icon name={if sounds.is_on.value { icons.volume_2 } else { icons.volume_x }}/>
        if sounds.is_on.value { "Sound on" } else { "Sound off" }
      </button>
      <button
        class="ghost small"
        role="switch"
        aria-checked={play.is_slow.value}
        on.click={commands.run(:toggle_slow_paste)}
      >
        <Icon name={if play.is_slow.value { icons.toggle_right } else { icons.toggle_left }}/>
        "Slow paste"
      </button>
      <button class="ghost small" on.click={commands.run(:help)}>
        <Icon name={icons.book_open}/>
        "How to play"
      </button>
    </footer>
    if play.is_paused { <Help on.close={play.set_paused(false)}/> }
  </main>
}
