// The score, and the buttons that play.
import icons { Icon }
import ./play
import ./water { Wave }

pub view Score() {
  <dl class="score">
    <div><dt>"Ripples"</dt><dd>"{play.game.water().ripple_count()}"</dd></div>
    <div>
      <dt>"Touches"</dt>
      <dd class.over={play.game.touches() > play.game.pond.par()}>"{play.game.touches()}"</dd>
    </div>
    <div><dt>"Par"</dt><dd>"{play.game.pond.par()}"</dd></div>
    <div><dt>"Beat"</dt><dd>"{play.game.beat()}"</dd></div>
  </dl>
}

pub view Controls() {
  <div class="controls">
    <div class="fingers" role="group" aria-label="What a touch sends">
      <Finger wave={:crest} label="Crest"/>
      <Finger wave={:trough} label="Trough"/>
    </div>
    <button class="wait primary" disabled={play.game.is_won()} on.click={play.wait()}>
      "Wait a beat"
    </button>
    <div class="tools">
      <button class="ghost" disabled={play.game.beat() == 0} on.click={play.undo()}>
        <Icon name={icons.undo_2}/>
        "Undo"
      </button>
      <button class="ghost" disabled={play.game.beat() == 0} on.click={play.start_over()}>
        <Icon name={icons.rotate_ccw}/>
        "Start over"
      </button>
    </div>
  </div>
}

view Finger(wave: Wave, label: Str) {
  <button
    class="finger"
    aria-pressed={if play.finger == wave { "true" } else { "false" }}
    on.click={play.choose(wave)}
  >
    <Ring wave={wave}/>
    {label}
  </button>
}

// The four ripples that a touch sends, as the pond shows them.
pub view Ring(wave: Wave) {
  <svg class="ring {wave.name}" viewBox="-12 -12 24 24" aria-hidden="true">
    for turn in 0..4 {
      <path d="M 7.4 -6.2 Q 15 0 7.4 6.2 Q 7.8 0 7.4 -6.2 Z" transform="rotate({90 * turn})"/>
    }
  </svg>
}
