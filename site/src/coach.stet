// The hint that's showing, and how long it lasts. hint.stet finds it.
import ./basin { Square }
import ./game { Arrival, Game }
import ./hint { Hint, hint_for }
import ./play

var requested: Hint? = none

// The first pond is a lesson, so there the hint is always showing.
live is_coached = play.place == :garden(1) and not play.game.is_won()
pub live hint: Hint? = if @is_coached { hint_for(play.game) } else { @requested }

pub live hinted_square: Square? = if @hint is some(:touch_at(touch, _)) {
  touch.square
} else {
  none
}

// If the hint that's showing says to go back, asking again does so.
pub fn ask() {
  if play.game.is_won() { return }
  if @hint is some(:go_back(beat)) { play.choose_beat(beat) }
  @requested = hint_for(play.game)
}

// A hint lasts through the waits that it asks for, and no other change of position.
pub fn follow(arrival: Arrival, game: Game) {
  is_touch_ahead = @requested is some(:touch_at(_, beat)) and beat >= game.beat()
  if arrival != :made(:wait) or not is_touch_ahead or game.is_won() { @requested = none }
}
