// The card on which a person addresses a letter of their own.
import ../game
import ../pictures { Picture }
import ../village { goose_house }
import ./drawn { DrawnAddress, DrawnPicture }

var address = goose_house

pub view WritingCard() {
  <h2>"Write a letter"</h2>
  <DrawnAddress class="envelope" address={@address}/>
  <div class="pictures">
    for picture in Picture.all {
      <button
        class="plain"
        aria-pressed={@address.picture(picture.kind) == picture}
        on.click={@address.set(picture)}
      >
        <DrawnPicture picture={picture}/>
      </button>
    }
  </div>
  <button class="primary" on.click={game.post_letter(@address)}>"Post it"</button>
}
