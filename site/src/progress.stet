// The fewest touches that each pond has been stilled in.
import json { Json }
import ./game { Game }
import ./place { Place, garden_places }

pub type Progress { fewest_touches: Map<Text, Int> }
pub Progress is Json

pub fn Progress.new() -> Progress { Progress { fewest_touches: Map() } }

pub fn Progress.best(self, key: Str) -> Int? { @fewest_touches.get(key) }

pub fn Progress.record(edit self, key: Str, game: Game) {
  claim if not game.is_won() { identical(self, old self) }
  claim if game.is_won() {
    @best(key) == min(game.touches(), old @best(key) else game.touches())
  }

  // Playing never loses a score or makes one worse, and leaves other ponds' scores as they were.
  claim every other, touches in old @fewest_touches {
    @best(other) is some(now) and now <= touches and (other == key or now == touches)
  }

  // Nor does it give a score to a pond that wasn't played.
  claim every other, _ in @fewest_touches { other == key or old @fewest_touches.has(other) }

  if not game.is_won() { return }
  @fewest_touches[key] = min(game.touches(), @best(key) else game.touches())
}

// Where to carry on: the first garden pond that has never been stilled, if there is one.
pub fn Progress.first_never_stilled(self) -> Place? {
  garden_places().first_where(place => @best(place.key()) is none)
}

// A pond earns a half moon for being stilled, and a full one for being stilled in par.
pub type Phase = dark | half | full

pub fn phase_for(touches: Int?, par: Int) -> Phase {
  claim (result == :dark) == (touches is none)
  claim if touches is some(count) { (result == :full) == (count <= par) }

  count = touches else return :dark
  if count <= par { :full } else { :half }
}
