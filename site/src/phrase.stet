import ./lettering { Letters }
import ./wording { Piece }
import ./words { Letter }

// Some wording whose letters can be picked. A letter's tooltip is the `tip` and then the letter.
pub view Phrase(pieces: [Piece], tip: Str, on.pick: Letter) {
  for i, piece in pieces key i {
    match piece {
      :text(text) => "{text}"
      :letter(letter) => <button
        class="plain named"
        data-tip="{tip} {letter.capital()}"
        on.click={on.pick(letter)}
      >
        <Letters letters={[letter]}/>
      </button>
    }
  }
}
