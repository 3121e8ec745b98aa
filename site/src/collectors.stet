// The people who send orders. They take turns, and have no bearing on what's asked for.
import ./postbag { OrderNumber }

pub data Collector { name: Text, note: Text }

const everyone = [
  Collector {
    name: "Lady Lavinia Loam",
    note: "The conservatory is full, so I have made a start on the ballroom.",
  },
  Collector {
    name: "Rev. Septimus Sedge",
    note: "There is a gap in my album between the psalms and the spleenworts.",
  },
  Collector {
    name: "Dr. Ines Okafor",
    note: "My rival says that no such fern exists. I should like to post him one.",
  },
  Collector {
    name: "Capt. Barnaby Wrack",
    note: "I saw it once from the rigging, and have thought of little else since.",
  },
  Collector {
    name: "Miss Hattie Quill",
    note: "I am nine and three quarters, and I shall be counting every leaf.",
  },
  Collector {
    name: "Prof. Kenji Mori",
    note: "The monograph is at the printer’s, and wants only its frontispiece.",
  },
  Collector {
    name: "The Misses Thorn",
    note: "We have agreed on something at last. Please hurry, before it wears off.",
  },
  Collector {
    name: "Mr. Anselm Voss",
    note: "The last one was eaten by a goat. The goat has since been spoken to.",
  },
  Collector {
    name: "Madame Zélie Roux",
    note: "It is for a hat. I trust that you will not think the less of me.",
  },
]

// Only the first order's note says what's wanted, since the others are used again and again.
const first_note = "I dote on an L, and can’t abide a D. Your fern is so very nearly right."

pub fn behind(number: OrderNumber) -> Collector {
  collector = everyone[(number - 1) % everyone.size]
  if number == 1 { Collector { ..collector, note: first_note } } else { collector }
}
