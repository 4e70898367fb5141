// The rules, as a player is told them. The children are the list of keys.
import icons { Icon }
import widgets/dialog
import ./design { max_name_length, max_par, min_par }
import ./layout
import ./made { max_meters }
import ./rig { steering_limit }
import ./shelf { shelf_size }

pub view Help(on.close, children: view()) {
  <dialog.Dialog class="help" aria-label="How to ride" on.close={on.close()}>
    <header>
      <h3>"How to ride"</h3>
      <button class="ghost icon" aria-label="Close" on.click={on.close()}>
        <Icon name={icons.x}/>
      </button>
    </header>
    <ul>
      <li>
        <b>"Drag the front wheel. "</b>"The back wheel trails toward it, and so cuts every corner."
      </li>
      <li>
        <b>"Press every lump "</b>
        "with the wheel whose color and tread it has, and ride out of the gate."
      </li>
      <li>
        <b>"Keep your line inside the pale fan. "</b>
        "A turn of more than {steering_limit}° stops the ride, and so does a bowl or the wall. "
        "Puddles do no harm."
      </li>
      <li><b>"Change your mind "</b>"by dragging from anywhere on the blue track."</li>
      <li>
        <b>"Earn stars for a finer tile. "</b>
        "One is for a short ride, and one for keeping each wheel off the others’ lumps."
      </li>
      <li>
        <b>"Trace the hint. "</b>
        "Ride forward along its white dashes, and backward along its solid pink line. "
        "A pink ring marks each place to turn back. "
        "Stop your pointer on its dot, let go if you like, and drag the other way."
      </li>
    </ul>
    children()
    <MakingHelp/>
  </dialog.Dialog>
}

view MakingHelp() {
  <h3 class="later">"How to make a yard"</h3>
  <ul>
    <li>
      <b>"Make a yard "</b>
      "opens the workshop. Choose a name of up to {max_name_length} characters, the rig, whether it "
      "may reverse, and the entrance and gate, each {layout.min_opening} to {layout.max_opening} cm "
      "down. Undo covers edits too, and your work is there again after a reload."
    </li>
    <li>
      <b>"Lay up to {layout.max_lumps} lumps and {layout.max_bowls} bowls. "</b>
      "Choose Lump or Bowl, and press on the yard or type a place. Drag a piece to move it, or "
      "choose it under Move. The arrow keys move the ringed piece 1 cm, or 10 with Shift, and "
      "Delete or the bin removes it. "
      "A bowl’s radius is {layout.min_radius} to {layout.max_radius} cm. Pieces stay "
      "{layout.near_edge} cm from the edge, and off each other and where the wheels start."
    </li>
    <li>
      <b>"Choose Ride for a test ride. "</b>
      "Its tracks stay while you edit. If an edit stops it early, clear the way before you ride on, "
      "and the rest comes back. A new rig or entrance clears it."
    </li>
    <li>
      <b>"Keep this yard "</b>
      "needs a name, a lump, and a test ride that finishes within {max_meters} m with no smudge. "
      "That ride becomes the hint."
    </li>
    <li>
      <b>"Par "</b>
      "is the longest ride that earns the star for a short one. Type whole meters from {min_par} to "
      "{max_par}, or leave it blank for the usual par, which is your test ride plus a tenth, rounded "
      "up. A yard can’t be kept with a par that’s shorter than its test ride."
    </li>
    <li>
      <b>"Your shelf holds {shelf_size} yards, "</b>
      "each with its own tile. A kept yard never changes, but you can open it and edit a copy, or "
      "remove it along with its tile and ride."
    </li>
    <li>
      <b>"Copy link "</b>"to send a yard to a friend. Opening the link puts it on their shelf."
    </li>
  </ul>
}
