// The rules, as a player is told them. The children are the list of keys.
import icons { Icon }
import widgets/dialog
import ./rig { steering_limit }

pub view Help(on.close, children: view()) {
  <dialog.Dialog class="help" aria-label="How to ride" on.close={on.close()}>
    <header>
      <h3>"How to ride"</h3>
      <button class="ghost icon" aria-label="Close" on.click={on.close()}>
        <Icon name={icons.x}/>
      </button>
    </header>
    <ul>
      <li>
        <b>"Drag the front wheel. "</b>"The back wheel trails toward it, and so cuts every corner."
      </li>
      <li>
        <b>"Press every lump "</b>
        "with the wheel whose color and tread it has, and ride out of the gate."
      </li>
      <li>
        <b>"Keep your line inside the pale fan. "</b>
        "A turn of more than {steering_limit}° stops the ride, and so does a bowl or the wall. "
        "Puddles do no harm."
      </li>
      <li><b>"Change your mind "</b>"by dragging from anywhere on the blue track."</li>
      <li>
        <b>"Earn stars for a finer tile. "</b>
        "One is for a short ride, and one for keeping each wheel off the others’ lumps."
      </li>
      <li>
        <b>"Trace the hint. "</b>
        "Ride forward along its white dashes, and backward along its solid pink line. "
        "A pink ring marks each place to turn back. "
        "Stop your pointer on its dot, let go if you like, and drag the other way."
      </li>
    </ul>
    children()
  </dialog.Dialog>
}
