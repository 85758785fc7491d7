// The card for a sign, where boards of pairs and notices are put up and taken down.
import ../art/scenery
import ../game
import ../ink { Blame }
import ../lanes { Board, Spot }
import ../pictures { Address, Kind, Pairing, Picture }
import ../survey
import ./drawn { Drawn, DrawnAddress, DrawnPicture }

pub view SignCard(branch: Spot) {
  live houses = game.world.post.lanes.houses_down(branch)
  live shown = game.world.post.lanes.pictures_down(branch)
  live blame = game.world.ink.blame().get(branch) else Blame {}
  live lost = game.detours.sum(detour => detour.steps)
  live has_spare = game.world.post.spare_boards() > 0
  live crossed_out = game.current_lanes.notices_at(branch)
  live worths = Map.of(Pairing.all, pairing => {
    (pairing, survey.worth_of(game.current_lanes, Board { branch, face: :pairs(pairing) }))
  })

  live would_save_more = @worths.any(
    (pairing, worth) => worth > @lost and not game.current_lanes.pairings_at(branch).has(pairing)
  )

  <h2>"A sign for {@houses.with_noun("house", "houses")}"</h2>
  <div class="pictures">
    for picture in Picture.all {
      <span class.absent={not @shown.has(picture)} aria-hidden={not @shown.has(picture)}>
        <DrawnPicture picture={picture}/>
      </span>
    }
  </div>
  <p class="news">
    if @blame.letters == 0 {
      "It hasn't misled anyone lately."
    } else {
      "It has lately misled {@blame.letters.with_noun("letter", "letters")}, and wasted {@blame.steps} steps."
    }
  </p>
  <p class="fools">
    if game.detours.is_empty() {
      "It fools no house."
    } else {
      "It fools {game.detours.size.with_noun("house", "houses")}, for {@lost.with_commas()} steps."
    }
  </p>
  for pairing in Pairing.all {
    <PairingRow branch={branch} pairing={pairing} worth={@worths[pairing]} has_spare={@has_spare}/>
  }

  // These come and go, so they're last, where they can't move the boards' buttons.
  if @would_save_more {
    <p class="also-stops">
      "A board would save more than the fooled houses lose, since it also stops letters that an earlier sign sent this way."
    </p>
  }
  if game.costliest is some(costliest) {
    <section class="costliest">
      <p>
        "The costliest loses {costliest.steps.with_commas()} steps. "
        <span class="hint">"The map marks its pictures down the branch."</span>
      </p>
      <DrawnAddress class="envelope" address={costliest.address}/>
      <button
        class="small primary"
        disabled={not @has_spare}
        on.click={game.nail_up(Board { branch, face: :notice(costliest.address) })}
      >
        "Turn it away"
      </button>
    </section>
  }
  if not @crossed_out.is_empty() {
    <ul class="notices" aria-label="Notices">
      for address in @crossed_out key address { <NoticeRow branch={branch} address={address}/> }
    </ul>
  }
}

view NoticeRow(branch: Spot, address: Address) {
  live notice = Board { branch, face: :notice(address) }
  live worth = survey.worth_of(game.current_lanes, @notice)
  live is_overtaken = game.current_lanes.is_way_to(branch, address)

  name = "{address.door.label}, {address.animal.label} and {address.tree.label}"

  <li>
    <span class="crossed-out">
      for kind in Kind.all { <DrawnPicture picture={address.picture(kind)}/> }
    </span>
    <small>"taking it down would add {@worth.with_commas()} steps"</small>
    <button
      class="small"
      aria-label="Take down the notice for the {name}"
      on.click={game.take_down(@notice)}
    >
      "Take down"
    </button>
    if @is_overtaken {
      <p>"Its house is now down this branch, so its letters are let by."</p>
    }
  </li>
}

view PairingRow(branch: Spot, pairing: Pairing, worth: Int, has_spare: Bool) {
  var is_open = false
  live board = Board { branch, face: :pairs(pairing) }
  live is_up = game.world.post.lanes.boards.has(@board)

  name = "{pairing.first.name} and {pairing.second.name}"

  <div class="board">
    <Drawn drawing={scenery.board_for(pairing).drawing()} label="Board"/>
    <div>
      <strong>{name}</strong>
      if @is_up {
        <small>"taking it down would add {worth.with_commas()} steps"</small>
        <button class="link" aria-expanded={@is_open} on.click={@is_open = not @is_open}>
          "Its pairs"
        </button>
      } else {
        <small>"would save {worth.with_commas()} steps"</small>
      }
    </div>
    if @is_up {
      <button class="small" aria-label="Take down {name}" on.click={game.take_down(@board)}>
        "Take down"
      </button>
    } else {
      <button
        class="small"
        class.primary={worth > 0}
        aria-label="Nail up {name}"
        disabled={not has_spare}
        on.click={game.nail_up(@board)}
      >
        "Nail up"
      </button>
    }
  </div>
  if @is_up and @is_open { <Pairs branch={branch} pairing={pairing}/> }
}

// A chart with a dot for each pair that's found at one house.
view Pairs(branch: Spot, pairing: Pairing) {
  (downward, across) = (pairing.first.pictures(), pairing.second.pictures())

  <div class="pairs">
    <span></span>
    for picture in across { <DrawnPicture picture={picture}/> }
    for first in downward {
      <DrawnPicture picture={first}/>
      for second in across {
        <Pair branch={branch} first={first} second={second}/>
      }
    }
  </div>
}

view Pair(branch: Spot, first: Picture, second: Picture) {
  live is_there = game.world.post.lanes.signs[branch].has(:pair(first, second))

  if @is_there {
    <span class="pair" role="img" aria-label="{first.label} and {second.label}"></span>
  } else {
    <span></span>
  }
}
