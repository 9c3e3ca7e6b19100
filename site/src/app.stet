import icons { Icon }
import site
import ./coach
import ./controls { Buttons, Controls, Figures, RemoveTouch }
import ./help { Help }
import ./kept
import ./keys
import ./notice { Notice }
import ./picker { Picker }
import ./picture { Picture }
import ./play
import ./scores
import ./slider { Timeline }
import ./sound
import ./squares { Squares }
import ./words

const config = site.Config { base: "./" }

// Other pages share the host's storage, so only these write to it. The first two claim that they
// touch only a pond's game, and the others each save one slot.
claim never uses Storage.set except [kept.update, kept.give_up_oldest, scores.save, sound.toggle]

type Overlay = picker | help

var overlay: Overlay? = none

view Page() {
  <title>"{words.title_of(play.place)} · Mend the Moon’s Reflection"</title>
  <main class="night dark" on.keydown={keys.press(event)}>
    <Masthead/>
    <div class="heading">
      <p>{words.caption_of(play.place)}</p>
      <h2>{words.title_of(play.place)}</h2>
    </div>
    <div class="stage">
      <Picture/>
      <Squares/>
      <Notice/>
    </div>
    <p class="advice" role="status">{words.remark(play.place, play.game, coach.hint)}</p>
    <Figures/>
    <div class="planning">
      <Timeline/>
      <RemoveTouch/>
    </div>
    <Controls/>
    if @overlay == :picker { <Picker on.close={@overlay = none}/> }
    if @overlay == :help { <Help on.close={@overlay = none}/> }
  </main>
}

view Masthead() {
  <header class="masthead">
    <h1>"Mend the Moon’s Reflection"</h1>
    <Buttons class="menu">
      <button class="ghost" on.click={@overlay = :picker}>
        <Icon name={icons.map}/>
        "Ponds"
      </button>
      <button
        class="ghost icon"
        aria-label={if sound.is_on { "Turn sound off" } else { "Turn sound on" }}
        on.click={sound.toggle()}
      >
        <Icon name={if sound.is_on { icons.volume_2 } else { icons.volume_x }}/>
      </button>
      <button class="ghost icon" aria-label="How to play" on.click={@overlay = :help}>
        <Icon name={icons.circle_question_mark}/>
      </button>
    </Buttons>
  </header>
}
