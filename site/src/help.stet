import widgets/dialog { Dialog }
import widgets/shortcuts
import ./commands

pub view Help(on.close) {
  <Dialog class="help" aria-label="How to play" on.close={on.close()}>
    <h2 tabindex="-1" autofocus>"How to play"</h2>
    <p>
      "Get all the air out before the paste sets. It starts to dry at your first touch. "
      <b>"Slow paste"</b>
      " doubles the clock."
    </p>
    <ul>
      <li>
        <b>"Press behind a blister and drag. "</b>
        "It slips toward the brown, streaked patches of damp, where the paste is weakest."
      </li>
      <li><b>"Chase it to a bare edge. "</b> "Air can't get out past woodwork."</li>
      <li>
        <b>"Ease off when your tool glows. "</b>
        "Forcing a blister creases the paper for good, and drier paste needs a slower hand."
      </li>
      <li>
        <b>"A pin is the last resort. "</b> "Its hole stays open, so you can chase more air to it."
      </li>
      <li>
        <b>"White, cracked paste has gone hard. "</b> "Air can't cross it without being forced."
      </li>
      <li>
        <b>"A dab of the sponge makes any paste fresh. "</b>
        "It stays soaked and blue for ten seconds, and fades as it firms over the next five. "
        "Dabs cost no star, but there are few, so gather the air first."
      </li>
      <li>
        <b>"Soaked paper is tender. "</b>
        "The gentlest scraper forces a blister that's even partly under it, so use your thumb."
      </li>
    </ul>
    <p>"A smooth sheet earns a star, another for no creases, and a third for no pinholes."</p>
    <h3>"Keys"</h3>
    <p>"Move with the arrows, and hold " <kbd>"Space"</kbd> " to press."</p>
    <shortcuts.Sheet commands={commands.all}/>
    <button class="primary" on.click={on.close()}>"Back to the wall"</button>
  </Dialog>
}
