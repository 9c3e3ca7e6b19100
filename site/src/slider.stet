// The timeline, as a slider that chooses the beat.
import ./keys
import ./play
import ./timeline { Mark, earlier_mark, last_beat, later_mark, marks_on }

// With more beats than this, their ticks would run together.
const most_ticks = 60

// The timeline is at most about this many pixels wide.
const spots = 400

live end = last_beat(play.game)
live reading = "Beat {play.game.beat()} of {@end}"

// The pointer that's dragging along the timeline.
var held_by: Int? = none

// A press doesn't take the focus, so that the arrows stay with the pond.
pub view Timeline() {
  <div
    class="timeline"
    role="slider"
    tabindex="0"
    aria-label="Timeline"
    aria-valuemin={0}
    aria-valuemax={@end}
    aria-valuenow={play.game.beat()}
    aria-valuetext={@reading}
    on.mousedown.prevent={}
    on.pointerdown={grab(event)}
    on.pointermove={follow(event)}
    on.pointerup={release(event)}
    on.pointercancel={release(event)}
    on.lostpointercapture={@held_by = none}
    on.keydown={press(event)}
  >
    <div class="caption"><span>"Timeline"</span><span>{@reading}</span></div>
    <div class="track">
      if @end <= most_ticks {
        for beat in 0..=@end { <span class="tick" style.left="{percent(beat)}%"></span> }
      }
      <span class="stretch remembered" style.width="{percent(play.game.line.size)}%"></span>
      <span class="stretch" style.width="{percent(play.game.beat())}%"></span>
      for mark in distinct(marks_on(play.game.line), @end) key mark.beat {
        <span
          class="mark {mark.wave.name}"
          class.remembered={mark.beat >= play.game.beat()}
          style.left="{percent(mark.beat)}%"
        ></span>
      }
      <span class="thumb" style.left="{percent(play.game.beat())}%"></span>
    </div>
  </div>
}

// On a long line, marks of one wave land on the same spot, and drawing them all would be slow.
fn distinct(marks: [Mark], end: Int) -> List<Mark> {
  Map.of(marks, mark => ((mark.beat * spots / end, mark.wave), mark)).values()
}

fn percent(beat: Int) -> F64 { 100.0 * F64(beat) / F64(@end) }

fn grab(event: PointerEvent) {
  if event.button != 0 { return }
  @held_by = event.id
  follow(event)
}

fn follow(event: PointerEvent) {
  if @held_by != event.id { return }
  play.choose_beat((F64(@end) * event.x / event.width).round().to_int_clamped(0, @end))
}

fn release(event: PointerEvent) {
  if @held_by == event.id { @held_by = none }
}

// Any other key goes on to the page's shortcuts.
fn press(event: KeyEvent) {
  if keys.is_left_to_browser(event) { return }
  now = play.game.beat()
  beat = match event.key {
    "ArrowLeft" | "ArrowDown" => max(now - 1, 0)
    "ArrowRight" | "ArrowUp" => min(now + 1, @end)
    "Home" => 0
    "End" => @end
    "PageDown" => earlier_mark(play.game) else now
    "PageUp" => later_mark(play.game) else now
    else => return
  }

  event.prevent_default()
  event.stop_propagation()
  play.choose_beat(beat)
}
