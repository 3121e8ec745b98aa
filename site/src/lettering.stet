import ./foliage
import ./words { Letter }

// Letters in the colors of their leaves.
pub view Letters(letters: [Letter]) {
  <span class="letters">
    for i, letter in letters key i {
      <span style.color={foliage.of(letter).color}>{letter.capital()}</span>
    }
  </span>
}
