// How to play.
import widgets/dialog
import widgets/shortcuts
import ./input

pub view Help(on.close) {
  <dialog.Dialog aria-label="How to play" class="stack" on.close={on.close()}>
    <h2 tabindex="-1" autofocus>"Borrowing Blue from the Afternoon"</h2>
    <p>"Every colour that you collect goes missing from the garden."</p>
    <ul>
      <li>"Drag a pot, a prism or the funnel anywhere."</li>
      <li>"Tap a pot to tip it: over a tree, through a prism, or into another pot."</li>
      <li>"Tap a prism, or scroll over it, to turn it."</li>
      <li>"Drag through the light to stir it."</li>
      <li>
        "Take up the brush, and drag or tap on the wall to paint. Tap a pot to use its paint."
      </li>
      <li>"Take up the sponge, and rub the paint to let it run down again."</li>
      <li>"Undo puts your last stroke's paint back in its pot. It can go back 20 strokes."</li>
      <li>
        "With a tool in hand, the arrows move it and D presses it to the wall. N goes through the "
        "glass and back to the tool, and T chooses a pot for the brush."
      </li>
    </ul>
    <shortcuts.Sheet commands={input.keys}/>
    <button class="primary" on.click={on.close()}>"Back to the garden"</button>
  </dialog.Dialog>
}
