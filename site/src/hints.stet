// Whether the hint is chalked on the yard.
import ./game
import ./saved_wall

// A newcomer is shown the way through the first yard.
var is_wanted = saved_wall.wall.tiles.is_empty()

// A route is only known to work for the rig that it was made for.
pub live is_offered = game.ride.yard.rig == game.level.yard.rig and not game.is_in_workshop
pub live is_shown = @is_wanted and @is_offered

pub fn toggle() { @is_wanted = not @is_wanted }
pub fn hide() { @is_wanted = false }
