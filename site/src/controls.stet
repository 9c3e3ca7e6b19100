// The four figures, and the buttons that play.
import icons { Icon }
import ./address
import ./aim
import ./coach
import ./emblems { Moon, Ring }
import ./play
import ./presses
import ./progress { phase_for }
import ./scores
import ./water { Wave }
import ./words

pub view Figures() {
  <dl class="figures">
    <div><dt>"Ripples"</dt><dd>"{play.game.water().ripple_count()}"</dd></div>
    <div>
      <dt>"Touches"</dt>
      <dd class.over={play.game.touches() > play.game.pond.par()}>"{play.game.touches()}"</dd>
    </div>
    <div><dt>"Par"</dt><dd>"{play.game.pond.par()}"</dd></div>
    <div><dt>"Beat"</dt><dd>"{play.game.beat()}"</dd></div>
  </dl>
}

// Space waits a beat, unless the keyboard has moved the focus to a button. So a click mustn't. When
// a button that has the focus is removed or disabled, its keys come to the group itself.
pub view Buttons(children: view(), ...div) {
  <div
    ...
    on.mousedown.prevent={}
    on.keydown={if event.key == " " and not event.target_is_self { event.stop_propagation() }}
  >
    children()
  </div>
}

pub view RemoveTouch() {
  <Buttons class="removal">
    <button class="ghost" disabled={not play.game.is_touch_next()} on.click={play.remove_touch()}>
      <Icon name={icons.eraser}/>
      "Remove touch"
    </button>
  </Buttons>
}

pub view Controls() {
  <Buttons class="controls">
    if play.game.is_won() { <Onward/> } else { <Moves/> }
    <div class="tools">
      <button class="ghost" disabled={play.game.beat() == 0} on.click={play.undo()}>
        <Icon name={icons.undo_2}/>
        "Undo"
      </button>
      <button class="ghost" disabled={play.game.remembered().is_empty()} on.click={play.redo()}>
        <Icon name={icons.redo_2}/>
        "Redo"
      </button>
      <button class="ghost" disabled={play.game.beat() == 0} on.click={play.start_over()}>
        <Icon name={icons.rotate_ccw}/>
        "Start over"
      </button>
      // The second half of a double click would go back before the player had seen the offer.
      <button
        class="ghost"
        class.urged={coach.hint is some(:go_back(_))}
        disabled={play.game.is_won()}
        on.click={if presses.is_first_click(event) { coach.ask() }}
      >
        <Icon name={icons.sparkles}/>
        if coach.hint is some(:go_back(_)) { "Go back" } else { "Hint" }
      </button>
    </div>
  </Buttons>
}

view Moves() {
  <div class="waves" role="group" aria-label="What a touch sends">
    <WaveButton wave={:crest} label="Crest"/>
    <WaveButton wave={:trough} label="Trough"/>
  </div>
  <button class="wait primary" on.click={play.wait()}>"Wait a beat"</button>
}

// The button isn't where Wait was, since one press of Wait too many would then leave the pond.
view Onward() {
  live best = scores.best(play.place)

  <button class="next primary" on.click={address.go_on()}>
    "Next pond"
    <Icon name={icons.arrow_right}/>
  </button>
  <p class="best">
    <Moon phase={phase_for(@best, play.game.pond.par())}/>
    if @best is some(count) { "Best: {words.touches(count)}" }
  </p>
}

view WaveButton(wave: Wave, label: Str) {
  <button
    class="wave"
    aria-pressed={if aim.chosen_wave == wave { "true" } else { "false" }}
    on.click={aim.choose_wave(wave)}
  >
    <Ring wave={wave}/>
    {label}
  </button>
}
