// The wall of tiles, which is also how a yard is chosen.
import icons { Icon }
import ./game
import ./level { Level }
import ./levels
import ./rack_button { RackButton }
import ./saved_wall
import ./tiles
import ./yards

pub view WallView() {
  live hung = levels.all.count(level => saved_wall.wall.tiles.has(level.id))

  <nav class="rack wall" aria-label="Yards">
    <header>
      <h3>"Your wall " <small>"{@hung} of {levels.all.size} tiles"</small></h3>
      if saved_wall.wall.tiles.has(game.level.id) {
        <button class="ghost small" on.click={tiles.show_hung()}>
          <Icon name={icons.zoom_in}/>"See tile"
        </button>
      }
    </header>
    <div>
      for index, level in levels.all { <NumberedYard number={index + 1} level={level}/> }
    </div>
  </nav>
}

view NumberedYard(number: Int, level: Level) {
  live tile = saved_wall.wall.tiles.get(level.id)

  <RackButton level={level} tile={@tile} label="Yard {number}: {level.title}">
    if @tile is none {
      <b>"{number} "</b>
      <small>{level.title}</small>
    } else {
      <span class="yard-number">"{number}"</span>
    }
  </RackButton>
}
