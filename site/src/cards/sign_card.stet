// The card for a sign, where boards of pairs are nailed up and taken down.
import ../art/scenery
import ../game
import ../ink { Blame }
import ../lanes { Board, Spot }
import ../pictures { Pairing, Picture }
import ../survey
import ./drawn { Drawn, DrawnAddress, DrawnPicture }

pub view SignCard(branch: Spot) {
  live houses = game.world.post.lanes.houses_down(branch)
  live shown = game.world.post.lanes.pictures_down(branch)
  live blame = game.world.ink.blame().get(branch) else Blame {}
  live lost = game.detours.sum(detour => detour.steps)

  <h2>"A sign for {@houses.with_noun("house", "houses")}"</h2>
  <div class="pictures">
    for picture in Picture.all {
      <span class.absent={not @shown.has(picture)} aria-hidden={not @shown.has(picture)}>
        <DrawnPicture picture={picture}/>
      </span>
    }
  </div>
  <p class="news">
    if @blame.letters == 0 {
      "It hasn't misled anyone lately."
    } else {
      "It has lately misled {@blame.letters.with_noun("letter", "letters")}, and wasted {@blame.steps} steps."
    }
  </p>
  <p class="fools">
    if game.detours.is_empty() {
      "It fools no house."
    } else {
      "It fools {game.detours.size.with_noun("house", "houses")}, for {@lost.with_commas()} steps."
    }
  </p>
  for pairing in Pairing.all { <BoardRow branch={branch} pairing={pairing}/> }

  // This comes and goes as boards do, so it's last, where it can't move their buttons.
  if game.costliest is some(costliest) {
    <section class="costliest">
      <p>
        "The costliest loses {costliest.steps.with_commas()} steps. The map marks its pictures down the branch."
      </p>
      <DrawnAddress class="envelope" address={costliest.address}/>
    </section>
  }
}

view BoardRow(branch: Spot, pairing: Pairing) {
  var is_open = false
  live board = Board { branch, face: :pairs(pairing) }
  live is_up = game.world.post.lanes.boards.has(@board)
  live has_spare = game.world.post.spare_boards() > 0
  live worth = survey.worth_of(game.current_lanes, @board)

  name = "{pairing.first.name} and {pairing.second.name}"

  <div class="board">
    <Drawn drawing={scenery.board_for(pairing).drawing()} label="Board"/>
    <div>
      <strong>{name}</strong>
      if @is_up {
        <small>"taking it down would add {@worth.with_commas()} steps"</small>
        <button class="link" aria-expanded={@is_open} on.click={@is_open = not @is_open}>
          "Its pairs"
        </button>
      } else {
        <small>"would save {@worth.with_commas()} steps"</small>
      }
    </div>
    if @is_up {
      <button class="small" aria-label="Take down {name}" on.click={game.take_down(@board)}>
        "Take down"
      </button>
    } else {
      <button
        class="small"
        class.primary={@worth > 0}
        aria-label="Nail up {name}"
        disabled={not @has_spare}
        on.click={game.nail_up(@board)}
      >
        "Nail up"
      </button>
    }
  </div>
  if @is_up and @is_open { <Pairs branch={branch} pairing={pairing}/> }
}

// A chart with a dot for each pair that's found at one house.
view Pairs(branch: Spot, pairing: Pairing) {
  (downward, across) = (pairing.first.pictures(), pairing.second.pictures())

  <div class="pairs">
    <span></span>
    for picture in across { <DrawnPicture picture={picture}/> }
    for first in downward {
      <DrawnPicture picture={first}/>
      for second in across {
        <Pair branch={branch} first={first} second={second}/>
      }
    }
  </div>
}

view Pair(branch: Spot, first: Picture, second: Picture) {
  live is_there = game.world.post.lanes.signs[branch].has(:pair(first, second))

  if @is_there {
    <span class="pair" role="img" aria-label="{first.label} and {second.label}"></span>
  } else {
    <span></span>
  }
}
