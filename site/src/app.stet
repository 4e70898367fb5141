// A game in which the player draws a bicycle's front track, to roll its back wheel over clay.
import widgets/dialog
import widgets/toasts
import ./controls { RigChoice, Toolbar }
import ./game
import ./notice { Notice }
import ./scorecard { Scorecard }
import ./shelf { Shelf }
import ./shelf_view { MadeYardButtons, RefusalDialog, ShelfView }
import ./shelving
import ./sounds { Speaker, WebAudio }
import ./tile_view { HangOffer, TileDialog }
import ./tiles
import ./undoing
import ./wall { Wall }
import ./wall_view { WallView }
import ./workshop_view { WorkshopView }
import ./yard_view { YardView }

with Speaker = WebAudio {}

// Only the "Hang this one instead" button asks the wall to replace the open yard's tile.
claim never uses Wall.hang_instead except [HangOffer]

// A yard leaves the shelf only when the player has said yes.
claim before shelving.remove(_) { dialog.confirm returned true }
claim never uses Shelf.remove except [shelving.remove]

view Page() {
  level = game.level

  <main
    id="top"
    class="dark"
    on.keydown={
      sounds.wake()
      game.catch_up()
      undoing.note_key(event)
      if tiles.shown is none { controls.press_key(event) }
    }
    on.keyup={undoing.end_key_repeat()}
    on.pointerdown={
      if not event.touch { sounds.wake() }
      game.catch_up()
      undoing.end_key_repeat()
    }
    on.pointerup={sounds.wake()}
  >
    <header id="heading">
      <h1>"The Back Wheel’s Story"</h1>
      <h2>{level.title}</h2>
      <p class="story">"“{level.story}”"</p>
    </header>
    <Notice/>
    <div class="stage"><YardView/><Toolbar/></div>
    <div class="panel">
      <p class="tip">{level.tip}</p>
      if game.design is some(design) {
        <WorkshopView design={design}/>
      } else if level.is_open_yard() {
        <RigChoice chosen={game.ride.yard.rig} on.choose={game.choose_rig(value)}/>
      } else {
        <Scorecard level={level} ride={game.ride}/>
        if shelving.shelf.get(level.id) is some(place) {
          <MadeYardButtons key={level.id} made={place.made}/>
        }
      }
      <WallView/>
      <ShelfView/>
    </div>
    if tiles.shown is some(tile) { <TileDialog tile={tile} level={level}/> }
    if shelving.refusal is some(refusal) { <RefusalDialog refusal={refusal}/> }
    <dialog.ConfirmDialog/>
    <toasts.ToastList/>
  </main>
}
