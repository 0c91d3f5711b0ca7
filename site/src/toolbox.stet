// The buttons that choose a tool.
import icons { Icon }
import ./play
import ./presses
import ./rules/hand { Tool }

pub view Toolbox() {
  <div class="toolbox" role="group" aria-label="Tools">
    <ToolButton tool={:thumb} label="Thumb" note="Nimble">
      <Icon name={icons.thumbs_up}/>
    </ToolButton>
    <ToolButton tool={:scraper} label="Scraper" note="Wide, but harsh">
      <Icon name={icons.rectangle_horizontal}/>
    </ToolButton>
    <ToolButton tool={:pin} label="Pin" note="{play.job.pins_left()} left">
      <Icon name={icons.pin}/>
    </ToolButton>
    <ToolButton tool={:sponge} label="Sponge" note="{play.job.dabs_left()} left">
      <Icon name={icons.droplets}/>
    </ToolButton>
  </div>
}

view ToolButton(tool: Tool, label: Str, note: Str, children: view()) {
  <button
    class="plain"
    aria-pressed={presses.hand.tool == tool}
    disabled={play.has_run_out(tool)}
    on.click={presses.pick_up(tool)}
  >
    children()
    <b>{label}</b>
    " "
    <small>{note}</small>
  </button>
}
