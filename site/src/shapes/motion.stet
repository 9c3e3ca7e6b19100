// The picture follows the game a moment behind. This is how far it has got, which the rules never
// depend on.
import ../water { Move, Touch, Water }
import ./fronts { Front }
import ./point { Point, mix }
import ./reflection { least_unrest }

const beat_seconds = 0.42
const splash_seconds = 1.5

// `age` goes from 0 to 1, here and in a Splash. A beat that's taken back plays in reverse.
data Beat { before: Water, move: Move, is_undone: Bool, age: F64 = 0.0 }

// `canceled` has the places where the touch put an end to a ripple.
pub data Splash { touch: Touch, canceled: List<Point>, age: F64 = 0.0 }

pub type Motion {
  beat: Beat? = none,
  pub readonly splashes: List<Splash> = [],
  pub readonly unrest: F64,
  pub readonly time: F64 = 0.0,
}

pub fn Motion.new(unrest: F64) -> Motion { Motion { unrest } }

pub fn Motion.show_move(edit self, before: Water, move: Move) {
  @beat = Beat { before, move, is_undone: false }
  :touch(touch) = move else return
  canceled = before.canceled_by(touch).map(fronts.tip_of)
  @splashes.push(Splash { touch, canceled })
}

pub fn Motion.show_undo(edit self, before: Water, move: Move) {
  @beat = Beat { before, move, is_undone: true }
  @splashes.clear()
}

// For a jump to some other water, which no one beat leads to.
pub fn Motion.cut(edit self) {
  @beat = none
  @splashes.clear()
}

// Catches up at once, for those who've asked for less motion.
pub fn Motion.settle(edit self, unrest: F64) {
  claim if unrest >= 0.0 { @unrest == unrest }

  @cut()
  @unrest = unrest
}

pub fn Motion.advance(edit self, seconds: F64, unrest: F64) {
  // While there's a ripple, no frame shows the moon any calmer than a single ripple leaves it.
  claim if unrest > 0.0 { @unrest >= least_unrest }

  @time += seconds
  for edit splash in @splashes { splash.age += seconds / splash_seconds }
  @splashes.retain(splash => splash.age < 1.0)
  if edit @beat is some(beat) { beat.age += seconds / beat_seconds }
  if @beat is some(beat) and beat.age >= 1.0 { @beat = none }

  // The moon gathers slowly, but it breaks as soon as there's a ripple.
  step = seconds * (0.16 + 1.6 * (unrest - @unrest).abs())
  @unrest = unrest.clamp(@unrest - step, @unrest + step)
  if unrest > 0.0 { @unrest = max(@unrest, least_unrest) }
}

// Whether nothing is moving but the slow sway of the garden.
pub fn Motion.is_idle(self) -> Bool { @beat is none and @splashes.is_empty() }

// The ripples to draw, given the water that the game has reached.
pub fn Motion.fronts(self, water: Water) -> List<Front> {
  beat = @beat else return fronts.at_rest(water)
  eased = mix(beat.age, 1.0, beat.age)
  fronts.during(beat.before, beat.move, if beat.is_undone { 1.0 - eased } else { eased })
}
