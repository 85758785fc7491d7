// The buttons along the bottom of the window.
import icons { Icon }
import ./game

pub view Toolbar() {
  <nav class="toolbar sheet" aria-label="Tools">
    <div class="segmented">
      <button aria-pressed={game.tool == :pen} on.click={game.choose_tool(:pen)}>
        <Icon name={icons.pencil}/><span>"Draw lanes"</span>
      </button>
      <button aria-pressed={game.tool == :rubber} on.click={game.choose_tool(:rubber)}>
        <Icon name={icons.eraser}/><span>"Rub out"</span>
      </button>
    </div>
    <button class="ghost" on.click={game.choose(:post_office)}>
      <Icon name={icons.mail}/><span>"Write a letter"</span>
    </button>
    <button class="ghost" on.click={game.find_inkiest_sign()}>
      <Icon name={icons.signpost}/><span>"Inkiest sign"</span>
    </button>
  </nav>
}
