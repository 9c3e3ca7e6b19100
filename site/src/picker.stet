// The dialog for choosing a pond.
import icons { Icon }
import ./address
import ./emblems { Moon }
import ./panel { Panel }
import ./place { Place, garden_places }
import ./play
import ./progress { phase_for }
import ./scores
import ./wild { Depth }
import ./words

pub view Picker(on.close) {
  var tonight = address.tonight()

  fn pick(place: Place) {
    address.go_to(place)
    on.close()
  }

  <Panel title="Choose a pond" on.close={on.close()}>
    <p class="muted">"Still a pond for a half moon, or match its par for a full one."</p>
    <div class="garden">
      for place in garden_places() key place.key() {
        <Tile place={place} on.pick={pick(place)}/>
      }
    </div>
    <h3>"Beyond the garden"</h3>
    <div class="beyond">
      <Tile place={@tonight} on.pick={pick(@tonight)}/>
      for depth in Depth.all {
        <button
          class="tile plain"
          aria-label="A new {depth.name} pond"
          on.click={pick(:wild(depth, address.fresh_seed()))}
        >
          <Icon name={icons.shuffle}/>
          <span>{depth.label}</span>
          <small>"Par {depth.recipe.touches}"</small>
        </button>
      }
    </div>
  </Panel>
}

view Tile(place: Place, on.pick) {
  live best = scores.best(place)
  live par = place.pond().par()
  live summary = if @best is some(count) { "Best {count}, par {@par}" } else { "Par {@par}" }

  <button
    class="tile plain"
    aria-label="{words.title_of(place)}. {@summary}"
    aria-current={if place == play.place { "true" }}
    on.click={on.pick()}
  >
    <Moon phase={phase_for(@best, @par)}/>
    <span>{words.title_of(place)}</span>
    <small>{@summary}</small>
  </button>
}
