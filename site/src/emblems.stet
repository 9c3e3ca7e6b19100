// The small drawings that stand beside words.
import ./progress { Phase }
import ./water { Wave }

// The four ripples that a touch sends, as the pond shows them.
pub view Ring(wave: Wave) {
  <svg class="ring {wave.name}" viewBox="-12 -12 24 24" aria-hidden="true">
    for turn in 0..4 {
      <path d="M 8 -5.6 Q 14.5 0 8 5.6 Q 9 0 8 -5.6 Z" transform="rotate({90 * turn})"/>
    }
  </svg>
}

// A crest that's bound for the reeds, as the pond shows it.
pub view Arrowhead() {
  <svg class="ring crest" viewBox="-12 -12 24 24" aria-hidden="true">
    <path class="stem" d="M 2 0 H -11 M -3 -4.5 L 0 0 L -3 4.5 M -8 -3 L -5 0 L -8 3"/>
    <path d="M 11 0 L 2 -4.5 V 4.5 Z"/>
  </svg>
}

pub view Moon(phase: Phase) {
  <svg class="moon {phase.name}-moon" viewBox="-12 -12 24 24" aria-hidden="true">
    <circle class="rim" r="10"/>
    if phase == :half { <path d="M 0 -10.5 A 10.5 10.5 0 0 1 0 10.5 Z"/> }
    if phase == :full { <circle r="10.5"/> }
  </svg>
}
