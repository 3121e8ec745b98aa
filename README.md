# A Fern of Acrostics

A puzzle in which words grow into ferns. Start with FERN, and let E grow into EEL and R into REED.
At each unfurling, every letter that has a word sprouts it as a smaller frond, and letters with no
word end as leaves.

- **Orders.** A hundred orders ask for particular leaves, such as at least 90% L and no D. Pick a
  letter, or tap its leaf, and choose one of its six words. Once every wish is met, press the fern.
  If you're stuck, a hint gives away a word.
- **Greenhouse.** Grow any seed from the list, with up to 8 words and 12 unfurlings.
- **Herbarium.** Pressed specimens are kept in this browser. Each can be saved as a picture, or sent
  as a link.

Scroll, pinch or use the buttons to magnify a fern, and fronds that were too small to draw open up.

It's written in Stet, whose pages are experimental, and it has only been tried in Chromium.

    stet run --watch    # serves it at http://127.0.0.1:8080
    stet test           # needs Node 22.15 or later, and Chromium
    stet prove
    stet release        # writes the site to site/dist

## The rules

The brief in SPEC.md leaves these open, so they were decided here.

- A letter that has a word is never a leaf. After the last unfurling it's a curled **bud**, and buds
  don't count toward any share. So one way to have no D leaves is to give D a word.
- An order fixes the seed and the number of unfurlings. Any fern that meets its wishes within its
  allowance of words fills it, and orders can be tried in any sequence.
- Shares are judged exactly, with both limits included. They're shown rounded down, and one that's
  just past a limit reads "over 30%".
- The leaves that are drawn larger count for no more than the smallest.
- An order's number decides what it asks, so changing the word list, wild.stet or postbag.stet changes
  the orders under people's saved work.

**Proved,** for every fern and order that the page can make:

- A letter has at most one word, that word begins with the letter, and a fern has no more words than
  it's allowed. Choosing or taking back a word leaves the other letters' words alone (fern.stet).
- The counts of each letter's leaves, of all leaves and of buds are just what you'd get by spelling
  the whole fern out. Counting and judging never overflow (census.stet, spelling.stet, wish.stet).
- Every order is met by the fern that it was derived from, which keeps to the order's allowance of
  words (order.stet). A fern with another seed, another age or too many words doesn't fill it.
- Whatever was saved, a draft has its order's seed and unfurlings, and no more than its allowance of
  words. Pressing for an order succeeds just when the fern fills it, and loses no other specimen
  (notebook.stet).

**Only tested:**

- That each wish is judged as its words say, and that the page shows the right figures.
- That all hundred orders do get made, and that none can be filled with a single word.
- That a fern laid out in full detail has just the leaves and buds that are counted, up to four
  unfurlings. Of the painting itself, the tests read only a few pixels.
- Saving, links, pictures, gestures, and the layout on a phone.

## The code

It's all in site/src.

| Part | Files |
|-|-|
| Rules | words, fern, spelling, census, wish, order, postbag, wild, notebook, recipe, specimen |
| Drawing | sketch lays a fern out, paint puts it on a canvas, and plate presses it |
| State | saved |
| Views | app, the rooms orders, greenhouse and herbarium, and the bench that the first two share |

It uses Stet's look, tabs, dialog, toasts, tooltips, combobox, icons, data_table, undo and gestures.
From extra/zoomable it takes only the buttons, since its frame enlarges a finished picture, and a
fern has to be drawn afresh to show more. It leaves extra/panes and widgets/shortcuts, since the
panels need no resizing and the only keys belong to the canvas.
