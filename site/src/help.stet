// The dialog that explains the rules.
import icons { Icon }
import widgets/shortcuts
import ./emblems { Arrowhead, Moon, Ring }
import ./keys
import ./panel { Panel }

pub view Help(on.close) {
  <Panel title="How to mend the moon" on.close={on.close()}>
    <ul class="rules">
      <li>
        <Icon name={icons.hourglass}/>
        "Ripples move one square each beat, and a beat passes only when you wait or touch the water. Waiting is free."
      </li>
      <li>
        <Ring wave={:crest}/>
        "A touch sends a crest or a trough in all four directions. A right click, or Shift, sends the kind that you haven’t chosen."
      </li>
      <li>
        <Ring wave={:trough}/>
        "A crest and a trough cancel if they’re on the same square and going the same way. Two of a kind add up, and their height is written behind them. Any others pass through each other."
      </li>
      <li>
        <Icon name={icons.sprout}/>
        "Stones and the bank turn a ripple round. Reeds absorb it."
      </li>
      <li>
        <Arrowhead/>
        "A crest is solid gold and a trough is hollow blue. A crescent lasts until you cancel it. An arrowhead, trailing green, is bound for the reeds, so waiting is enough."
      </li>
      <li>
        <Moon phase={:full}/>
        "The moon is whole when every ripple is gone. Par is the fewest touches that can do it."
      </li>
      <li>
        <Icon name={icons.redo_2}/>
        "Moves that you take back are remembered, and Redo makes the next one again. A different move forgets them."
      </li>
      <li>
        <Icon name={icons.git_commit_horizontal}/>
        "Click or drag along the timeline to go back or look ahead. Your crests are marked above it and your troughs below, solid if they’re played and hollow if they’re remembered."
      </li>
      <li>
        <Icon name={icons.eraser}/>
        "On a mark, Remove touch (Delete or Backspace) turns that touch into a wait, for good. Later moves keep their beats."
      </li>
    </ul>
    <div class="wide-only">
      <h3>"Keys"</h3>
      <p class="muted">
        "The arrow keys choose a square, and Enter touches it. Tab to the timeline, and they move one beat instead. There, Home and End go to its ends, and Page Down and Page Up to the touch before and after."
      </p>
      <shortcuts.Sheet class="keys" commands={keys.commands}/>
    </div>
  </Panel>
}
