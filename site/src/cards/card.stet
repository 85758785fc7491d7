// The card at the side of the window, which is about whatever has been chosen.
import icons { Icon }
import ../game
import ./house_card { HouseCard }
import ./letter_card { LetterCard }
import ./sign_card { SignCard }
import ./writing_card { WritingCard }

pub view Card() {
  chosen = game.chosen else return

  <aside class="chosen sheet" class.sign-card={chosen is :sign(_)} aria-label="Chosen">
    <button class="close ghost icon small" aria-label="Close" on.click={game.choose(none)}>
      <Icon name={icons.x}/>
    </button>
    match chosen {
      :letter(id) => <LetterCard id={id}/>
      :house(gate) => <HouseCard gate={gate}/>
      :sign(branch) => <SignCard branch={branch}/>
      :post_office => <WritingCard/>
    }
  </aside>
}
