import widgets/dialog
import widgets/shortcuts
import ./commands

pub view Help() {
  <dialog.Dialog aria-label="How to play" on.close={commands.close_help()}>
    <h2 tabindex="-1" autofocus>"How to play"</h2>
    <p>
      "The rain is coming up a Freetown street faster than the traders can run. Rig the awnings so that the runoff from each one opens the next."
    </p>
    <ul>
      <li>
        <b>"Drag"</b>
        " a roll for its awning’s height, a tip for its reach and slope, and a bucket to wherever its cord allows. The sliders and the arrow keys work too."
      </li>
      <li>
        <b>"A bucket"</b>
        " releases the awning of its color, once, when it holds the number of drops marked on it. Then its bottom opens and the water goes on."
      </li>
      <li>
        <b>"Rain"</b>
        " lands on the first surface in its path and runs to the low end. It’s quickest in gutters and on steep canvas."
      </li>
      <li>
        <b>"An awning"</b>
        " stops where it touches anything solid: a sign, a gutter, a bucket, goods or another awning. Posts and cords are out of its way."
      </li>
      <li>
        <b>"Dotted lines"</b>
        " show where water would drip if every awning opened fully. A red one ends on somebody’s goods."
      </li>
      <li>
        <b>"Make a street"</b>
        " copies the open one for you to edit, by dragging, with the arrow keys and Delete, or in its fields. A lower pace is a quicker storm. Keep it dry once, set a rig that gets wet, and share it."
      </li>
    </ul>
    <details>
      <summary>"Keyboard shortcuts"</summary>
      <shortcuts.Sheet commands={commands.all}/>
    </details>
    <footer><button class="primary" on.click={commands.close_help()}>"Got it"</button></footer>
  </dialog.Dialog>
}
