// The figures beside the wall: where the air is, how dry the paste is, and what harm is done.
import ./play
import ./rules/paper { Dryness, fully_dry }

table describe_paste(dryness: Dryness) -> Str {
  0..=249   => "Wet"
  250..=549 => "Tacky"
  550..=999 => "Stubborn"
  else      => "Set"
}

pub view Gauges() {
  <div class="gauges">
    <AirGauge/>
    <PasteGauge/>
  </div>
}

view AirGauge() {
  sheet = play.job.sheet

  <section id="air" aria-label="Air">
    <p>
      <strong>{sheet.trapped_air().with_commas()}</strong>
      " of {sheet.air_at_first.with_commas()} units trapped"
    </p>
    // Each blister has its own length of the bar, so splits and merges show here too.
    <div class="bar" aria-hidden="true">
      for index, air in sheet.blisters.map(blister => blister.air).sorted().reversed() key index {
        <i style.width="{100.0 * F64(air) / F64(sheet.air_at_first)}%"></i>
      }
    </div>
    <small>
      "Out by edges {sheet.out_by_edges.with_commas()} · "
      "by pinholes {sheet.out_by_pinholes.with_commas()}"
    </small>
  </section>
}

view PasteGauge() {
  dryness = play.job.sheet.paper.dryness
  creases = play.job.wear.creases.size

  <section id="paste" aria-label="Paste">
    <p>
      <strong>{describe_paste(dryness)}</strong>
      match play.job.seconds_left() {
        none => " paste that never dries"
        some(0) => " hard"
        some(seconds) => " paste, {seconds} s left"
      }
    </p>
    <div class="bar" aria-hidden="true">
      <i style.width="{100.0 * F64(fully_dry - dryness) / F64(fully_dry)}%"></i>
    </div>
    <small class.creased={creases > 0}>
      if creases == 0 { "No creases" } else { "{creases.with_noun("crease", "creases")}" }
    </small>
  </section>
}
