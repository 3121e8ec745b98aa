// The alphabet, and the built-in list of words. No other file can make a Word, so every word in a
// fern comes from this list.

pub type Letter =
  | a
  | b
  | c
  | d
  | e
  | f
  | g
  | h
  | i
  | j
  | k
  | l
  | m
  | n
  | o
  | p
  | q
  | r
  | s
  | t
  | u
  | v
  | w
  | x
  | y
  | z

pub fn Letter.capital(self) -> Text {
  claim result == capitals([self])

  @name.upper_ascii()
}

pub const longest_word = 7

pub type Word { pub readonly letters: List<Letter> }
  claim 2 <= @letters.size <= longest_word
  claim listed.has(@letters)

const spellings = """
  ASH ARUM ACORN ALDER ACACIA AZALEA AZOLLA
  BEE BUD BULB BIRCH BRIAR BAOBAB BRACKEN
  CEDAR COCOA CRESS CACTUS CLOVER CROCUS CROZIER
  DEW DEER DELL DODO DAISY DAMSON
  EEL ELM EARTH EGRET EIDER ELDER
  FIR FERN FLAX FLUFF FROND FENNEL
  GLEN GULL GOOSE GORSE GRASS GINKGO
  HIVE HUSH HAZEL HEATH HERON HOLLY
  IVY IBIS IRIS ISLET ICICLE INDIGO
  JAY JADE JUNE JASPER JUJUBE JUNGLE
  KALE KELP KIWI KAPOK KNOLL KERNEL
  LEAF LILY LOAM LOTUS LAUREL LICHEN
  MIST MOON MOSS MAPLE MEADOW MIMOSA
  NUT NEST NEWT NOON NECTAR NETTLE
  OAK OWL OLIVE ONION OTTER ORCHID
  PEAT PINE POOL PETAL PINNA POPPY PEPPER
  QUAIL QUILL QUARTZ QUINCE QUINOA QUIVER
  RAIN REED REEL RILL ROOT RIVER RACHIS
  SEED STEM SEDGE SISAL SORUS SPORE SORREL
  TREE TUFT TWIG THORN TROUT TULIP
  URN UMBEL UMBER UNFURL UPLAND URCHIN
  VALE VINE VOLE VETCH VELVET VIOLET
  WEED WOOD WREN WATER WHORL WILLOW
  XYST XENIA XENON XERIC XYLEM XYLOSE
  YAM YEW YOLK YEAST YUCCA YARROW
  ZEST ZINC ZAMIA ZEBRA ZEPHYR ZINNIA
  """

const listed: List<List<Letter>> = spellings.words().list().map(spelling => letters_of(spelling))

pub const all: List<Word> = listed.map(letters => word_of(letters))

// The build works this out, since a proof can't follow the list through all of its words.
const has_every_word: Bool = all.map(word => word.letters) == listed

fn letters_of(spelling: Str) -> List<Letter> {
  var letters = List<Letter>()
  for capital in spelling.chars {
    letters.push(Letter.from_name("{capital}".lower_ascii()) else panic("that isn't a letter"))
  }

  letters
}

fn word_of(letters: List<Letter>) -> Word {
  if not (2 <= letters.size <= longest_word) { panic("a word is too short or too long") }
  if not listed.has(letters) { panic("that word isn't in the list") }
  Word { letters }
}

pub proof fn is_in_the_list(word: Word) {
  claim all.has(word)

  prove has_every_word
  prove all.map(it => it.letters) == listed
}

// Letters as the bytes of their capitals.
pub spec fn capitals(letters: [Letter]) -> [u8] { letters.map(letter => u8(65 + Int(letter))) }

pub fn spell(letters: [Letter]) -> Text {
  claim result == capitals(letters)

  letters.map(letter => letter.capital()).join("")
}

pub fn Word.initial(self) -> Letter { @letters[0] }

pub fn Word.spelling(self) -> Text {
  claim result == capitals(@letters)

  spell(@letters)
}

pub fn find(spelling: Str) -> Word? {
  claim if result is some(word) { capitals(word.letters) == spelling }
  claim every word: Word {
    if capitals(word.letters) == spelling { result == word }
  }

  prove every word: Word { all.has(word) } by { is_in_the_list(word) }
  all.first_where(word => word.spelling() == spelling)
}

// This is for a spelling that's written in the source. Use `find` for one from outside.
pub fn named(spelling: Str) -> Word { find(spelling) else panic("that word isn't in the list") }

pub fn starting_with(letter: Letter) -> List<Word> {
  claim every word: Word { result.has(word) == (word.initial() == letter) }

  prove every word: Word { all.has(word) } by { is_in_the_list(word) }
  all.filter(word => word.initial() == letter)
}
