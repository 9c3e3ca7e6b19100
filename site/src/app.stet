import icons { Icon }
import site
import ./controls { Buttons, Controls, Score }
import ./keys
import ./picker { Picker }
import ./picture { Picture }
import ./play
import ./squares { Squares }
import ./words

const config = site.Config { base: "./" }

var is_picking = false

view Page() {
  <title>"{words.title_of(play.place)} · Mend the Moon’s Reflection"</title>
  <main class="night dark" on.keydown={keys.press(event)}>
    <header class="masthead">
      <h1>"Mend the Moon’s Reflection"</h1>
      <Buttons class="menu">
        <button class="ghost" on.click={@is_picking = true}>
          <Icon name={icons.map}/>
          "Ponds"
        </button>
      </Buttons>
    </header>
    <div class="heading">
      <p>{words.caption_of(play.place)}</p>
      <h2>{words.title_of(play.place)}</h2>
    </div>
    <div class="stage">
      <Picture/>
      <Squares/>
    </div>
    <p class="advice" role="status">{words.remark(play.place, play.game, play.hint)}</p>
    <Score/>
    <Controls/>
    if @is_picking { <Picker on.close={@is_picking = false}/> }
  </main>
}
