// A yard on the wall or the shelf, which shows any tile that it has, and opens when it's pressed.
import ./game
import ./level { Level }
import ./tile { Tile }
import ./tile_view { TilePicture }
import ./yards

// The children are its caption.
pub view RackButton(level: Level, tile: Tile?, label: Str, children: view()) {
  <button
    class="plain"
    aria-label={label}
    aria-description={tile?.finish().title}
    aria-current={level.id == game.level.id}
    on.click={yards.open(level)}
  >
    if tile is some(hung) { <TilePicture tile={hung} level={level}/> }
    children()
  </button>
}
