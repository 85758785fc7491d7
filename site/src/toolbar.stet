// The buttons along the bottom of the window, and the keys that do the same things.
import icons { Icon }
import widgets/dialog
import widgets/shortcuts { Command, Keys }
import ./game

table Action | label: Str       | keys: Keys {
  draw       | "Draw lanes"     | "d"
  rub_out    | "Rub out"        | "r"
  write      | "Write a letter" | "w"
  inkiest    | "Inkiest sign"   | "i"
  pause      | "Pause"          | "p"
  hurry      | "Hurry"          | "h"
  help       | "How to play"    | "?"
}

const commands = Action.all.map(id => Command { id, label: id.label, keys: id.keys })

var listener = shortcuts.Listener()
var shows_help = false

pub fn press_key(event: KeyEvent) {
  if @listener.press(event, commands) is some(chosen) { run(chosen) }
}

fn run(chosen: Action) {
  match chosen {
    :draw => game.choose_tool(:pen)
    :rub_out => game.choose_tool(:rubber)
    :write => game.choose(:post_office)
    :inkiest => game.find_inkiest_sign()
    :pause => game.toggle_pace(:paused)
    :hurry => game.toggle_pace(:hurried)
    :help => @shows_help = true
  }
}

action start_over() {
  skip if running

  @shows_help = false
  if await dialog.confirm(
    "Leave this village?",
    detail: "Its lanes will be gone for good.",
    accept: "Leave it",
    is_destructive: true,
  ) {
    game.start_over()
  }
}

pub view Toolbar() {
  <nav class="toolbar sheet" aria-label="Tools">
    <div class="segmented">
      <Button does={:draw} is_on={game.tool == :pen} has_words={true}>
        <Icon name={icons.pencil}/>
      </Button>
      <Button does={:rub_out} is_on={game.tool == :rubber} has_words={true}>
        <Icon name={icons.eraser}/>
      </Button>
    </div>
    <Button does={:write} has_words={true}><Icon name={icons.mail}/></Button>
    <Button does={:inkiest} has_words={true}><Icon name={icons.signpost}/></Button>
    <Button does={:pause} is_on={game.pace == :paused}><Icon name={icons.pause}/></Button>
    <Button does={:hurry} is_on={game.pace == :hurried}><Icon name={icons.fast_forward}/></Button>
    <Button does={:help}><Icon name={icons.book_open}/></Button>
  </nav>
  <dialog.ConfirmDialog/>
  if @shows_help { <Help on.close={@shows_help = false}/> }
}

view Button(does: Action, children: view(), is_on: Bool? = none, has_words: Bool = false) {
  <button
    class="ghost"
    aria-label={does.label}
    aria-pressed={is_on}
    data-tip={does.label}
    data-tip-keys={does.keys}
    on.click={run(does)}
  >
    children()
    if has_words { <span>{does.label}</span> }
  </button>
}

view Help(on.close) {
  <dialog.Dialog class="help sheet" aria-label="How to play" on.close={on.close()}>
    // The focus starts here, or a small window would open at the buttons, far down the text.
    <h2 tabindex="-1" autofocus>"How to play"</h2>
    <p>
      "Each envelope shows a door, an animal and a tree, and at most one house has all three. A sign shows every picture that's down its branch, but they may be at different houses. A letter that's been misled backs out, and leaves a trail of ink. The sign that has lately wasted the most steps has a red blot."
    </p>
    <ul>
      <li>
        "Drag from a lane to draw a new one. Drag anywhere else to move the map, and scroll or pinch to zoom. From far away a finger only moves the map, so zoom in to draw with a finger."
      </li>
      <li>
        "Click a sign to nail up a board of pairs, which turns more letters away. Deliveries earn more boards."
      </li>
      <li>
        "Neighbors like the same things, so a branch that keeps to one neighborhood misleads less."
      </li>
      <li>
        "A house's worst walk is the steps that its letter takes if it searches every wrong branch that the signs allow. The tally gives the average, and says whether your latest edit raised or lowered it."
      </li>
      <li>
        "A sign fools a house if it lets that house's letter down the wrong branch. Its card says what that costs, and how many steps each board would save."
      </li>
      <li>
        "The card also shows the costliest envelope. Turn it away pins a notice, and the sign then stops letters with just those three pictures, unless you join their house to its branch. Each notice takes a spare board, until you take it down."
      </li>
      <li>
        "Put every house on a lane to earn a star. An average of 35 or less then earns two, and 27 or less earns three. The apprentice's work counts, and stars are never lost."
      </li>
      <li>
        "The village remembers its best plan that had every house, so try things freely. Back to best brings back that plan's lanes, boards and notices."
      </li>
      <li>"Click a letter to follow it, or a house to write to it."</li>
      <li>
        "With a keyboard, tab to the map and bring a place to its middle with the arrows. Shift makes the steps small. Enter clicks there, and Space puts the pen down or lifts it. F8 goes to Undo."
      </li>
    </ul>
    <shortcuts.Sheet commands={commands}/>
    <footer class="row">
      <button class="primary" on.click={on.close()}>"Back to the village"</button>
      <button class="end" on.click={start_over()}>"Start a new village"</button>
    </footer>
  </dialog.Dialog>
}
