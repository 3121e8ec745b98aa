# A Fern of Acrostics

A puzzle in which words grow into ferns. Start with FERN, and let E grow into EEL and R into REED.
At each unfurling, every letter that has a word sprouts it as a smaller frond, and letters with no
word end as leaves.

- **Orders.** A hundred orders ask for particular leaves, such as at least 90% L and no D. Pick a
  letter, or tap its leaf, and choose one of its six or seven words. Once every wish is met, press
  the fern. If you're stuck, the word finder lists the words that hold a letter, and hints lead on
  from the words that you have.
- **Greenhouse.** Grow any seed from the list, with up to 8 words and 12 unfurlings. Go back takes back
  the latest change, even one from a link, another tab or an earlier visit.
- **Herbarium.** Pressed specimens are kept in this browser. Each can be saved as a picture, or sent
  as a link.

Scroll, pinch or use the buttons to magnify a fern, and fronds that were too small to draw open up.

It's written in Stet, whose pages are experimental, and it has only been tried in Chromium.

    stet run --watch       # serves it at http://127.0.0.1:8080
    stet test --scripts    # needs Node 22.15 or later, Chromium and Python 3
    stet prove
    stet release           # writes the site to site/dist

## The rules

The brief in SPEC.md leaves these open, so they were decided here or in a ticket.

- A letter that has a word is never a leaf. After the last unfurling it's a curled **bud**, and buds
  don't count toward any share. So one way to have no D leaves is to give D a word.
- An order fixes the seed and the number of unfurlings. Any fern that meets its wishes within its
  allowance of words fills it, and orders can be tried in any sequence.
- Shares are judged exactly, with both limits included. They're shown rounded down, and one that's
  just past a limit reads "over 30%".
- The leaves that are drawn larger count for no more than the smallest.
- A, B, C, P, R and S have seven words each, and the other letters six. A letter's words are listed
  with the shortest first, and then alphabetically. No word ever leaves the list.
- An order's number decides what it asks, and that must never change under people's saved work. So
  orders are derived from just the first 156 words, without AZOLLA, BRACKEN, CROZIER, PINNA, RACHIS
  and SORUS. Everywhere else those six are like any other word, and they can fill an order. Changing
  wild.stet or postbag.stet could change the orders too. site/src/golden pins the orders and the words.
- A saved specimen counts for its order only if its fern does fill it. Otherwise it's shown as grown
  for pleasure. The herbarium shows one specimen for each order, and one for each other fern.
- If an order is filled again with another fern, the earlier one stays, as grown for pleasure.
- The same words in another sequence make another specimen, with its own name and recipe.
- On a specimen's label, a list of words that's too wide for one line takes two.
- In the Seed field, Enter picks the highlighted word. None is highlighted until the player moves
  through the list or types something, and a field that's been emptied counts as nothing typed.
- Notices never cover an open specimen's buttons. In a wide window they move to the bottom left while
  it's open, and in a narrow one it ends above them. If there are too many to fit, they scroll.
- From 320 pixels wide, with a default font size of up to 24, Your words, the picker's two tabs, the
  tiles and the words to choose from are whole. They take fewer columns, and the text doesn't shrink.
- All tabs share the open order, so turning to another order turns every tab.
- A bad field in the saved notebook costs only itself: a specimen with a bad date loses its date, and
  the rest is kept. Text that isn't a JSON object is silently set aside as "notebook.unread" at the
  next save, and the game starts afresh, or from an earlier release's notebook if there is one.
- The notebook is kept in Stet's `:unsent` area, which outlasts a crash. One that an earlier release
  left in `:local` is carried on, and never changed. So after a rollback, players see their notebook
  as that release left it, and what they add to it there isn't carried forward a second time.

### The drawing

- A tap picks the letter of the leaf, bud or frond's round tag that's painted on top at that spot. A
  frond that's too small to draw looks like a leaf, and picks the letter whose color it has.
- A tap that misses by up to 10 pixels picks the nearest of those. One further off picks nothing.
- A frond that's too small to draw has the color of its commonest leaf at the unfurling shown. If it
  has no leaves, it has the color of the bud at its tip. That goes for specimens too.

### The word finder

- It's in orders and the greenhouse, and costs no hint. A letter in a wish opens it at that letter.
- It lists every word that holds the letter after its first. Words whose first letter is in the fern,
  as the tiles show it, come first. In each group, more copies lead, and then it's alphabetical.
- Choosing a word there is the same as choosing it under its first letter, allowance included.
- It takes the place of a letter's own words, which come back when a leaf is tapped, a hint's letter
  is picked or the order turns.

### Hints

- A **change** gives a letter a word, swaps its word or takes one back, within the allowance. Hints
  lead to whichever fern that fills the order is the fewest changes away, even one that keeps a word
  whose letter never sprouts.
- Three askings tell how many changes are left, which letter to look at, and the change to make. None
  is offered after the third, or while the fern fills the order. A hint never changes the fern.
- The letter in "Look at the letter R." can be picked, in the order and in a small screen's bottom bar.
  That opens the letter's own words in place of the finder, brings them into view and moves the focus
  to their heading. It changes no word and costs no hint.
- The change that's named leaves one fewer to make. If several would, it's a taking back, or else a
  word whose letter is in the fern, and of those the first word alphabetically.
- What was told stays until that order's words change. Then it clears, even if they're changed back.
- Each asking adds one to its order's count, at once, even if the words change before the hint comes.
  All tabs share the count, and it never goes down.
- A specimen that fills an order says what the count was when it was pressed. Pressing the same fern
  again gives it that day's date and count. Specimens from before hints were counted, those shown as
  grown for pleasure and those from links say nothing about hints.
- A damaged hint is cleared. A damaged count starts again from the most that the notebook still
  shows, in that order's hint or on its specimen, or else from 0. So it may then be too low.
- A hint's words aren't saved, but worked out again, so after a reload they take a moment to come.

### Limits

- Two tabs that save at the same instant may lose one change, since a browser has no lock on its
  storage. In Chromium it happened with clicks 20 ms apart, and not at 100 ms.
- If the browser can't load the worker that finds hints, as when it has gone offline, the page finds
  them itself, and pauses while it does.
- After a rollback, a release from before hints were counted drops the counts when it saves. Its
  specimens stay, and say nothing about hints. A tab that was left open from that release refuses to
  save instead, and says so, and the counts stay.
- A release from before the six later words can't read a fern that has one. It refuses the link, keeps
  the specimen without showing it, and shows the starting fern in place of the draft or the greenhouse's.
  So a tab that was left open from that release can overwrite a draft that has one.
- Since hints are worked out again, one that was showing before those words came may now name a
  different change, or a smaller number. Its count is the same.
- An earlier unfurling can lose a leaf's tip off the top of the sheet.
- A thumbnail keeps its old date when another tab presses its fern again.
- Pictures go blank if the browser's graphics process restarts, until they're next drawn.
- In high-contrast mode, the open room's name is hard to read.
- One drag of the Unfurlings slider is many steps of Go back.
- At 320 pixels with a default font size of 24, the rooms' tabs and the Leaves table scroll sideways.

## What's checked

**Proved,** for every fern and order that the page can make:

- Every word is from the built-in list. A letter has at most one word, that word begins with the
  letter, and a fern has no more words than it's allowed (words.stet, fern.stet).
- Choosing a word gives it to its letter if there's room, and choosing it again takes it back. Neither
  changes another letter's word, the seed, the unfurlings or the allowance (fern.stet).
- The counts of each letter's leaves, of all leaves and of buds are just what you'd get by spelling
  the whole fern out. Counting and judging always end, and never overflow (census.stet, spelling.stet).
- A fern fills an order just when it has the order's seed and unfurlings, has no more words than are
  allowed, and meets every wish once it's spelled out and its leaves are counted one by one
  (wish.stet, order.stet).
- Every order is filled by the fern that it was derived from (order.stet).
- A fern's recipe, which is what's saved or put in a link, reads back with the same seed, unfurlings
  and words. Two ferns have one recipe just when those are the same, with the words in the same
  sequence (recipe.stet).
- The finder lists just the words that hold the letter after their first, grouped by whether their
  first letter is in the fern (finder.stet). Working out which letters are in the fern is only tested.
- A hint is always found for a draft, which is the player's fern for an order, unless it already fills
  the order. If the hint says N changes, there's no way to fill the order in fewer. The change that it
  names is allowed, and the next hint then says one fewer, until the order is filled after N
  (hint.stet, hint_lemmas.stet, answers.stet).

And for the notebook, which holds a player's saved work, once it has been read (notebook.stet):

- A draft has its order's seed, unfurlings and allowance. Drafts and the greenhouse's fern come back
  with the words that were kept, and keeping one changes no other draft and no specimen.
- A change to the greenhouse's fern keeps the earlier one to go back to, for the latest thousand
  changes. Go back itself is the exception: the fern that it replaces isn't kept.
- An order counts as filled just when a fern that's saved for it does fill it, and no change to the
  notebook makes it unfilled again. The next order that's offered is an unfilled one, if any is left.
- Pressing for an order succeeds just when the fern fills it. What's pressed, for an order or for
  pleasure, reads back as the fern that was grown, with its order and day.
- A fern that has been pressed stays in the notebook until it's discarded. Pressing changes only that
  order's specimen, or in the greenhouse that same fern's.
- Discarding removes only that fern's specimen, and never one that fills an order. Undo brings it back
  with its own date, unless the fern has been pressed again, and removes nothing.
- The herbarium lists only what's saved. It has one specimen for each filled order and one for each
  other fern, and it begins with the one that the notebook lists last.
- A hint is offered just when the draft doesn't fill its order, and has had fewer than three since its
  words last changed. That a new or changed draft gets all three is only tested.
- Asking uses one of the three, and adds one to that order's count of hints, unless that's already
  2⁶³ − 1. It changes no draft, no specimen and no other order's hints.
- Nothing but asking changes an order's count of hints, and it never goes down. A specimen that's
  pressed for an order reads back with that order's count, and one that fills no order has none.
- A notebook's JSON reads back as the same notebook.

**Where the proofs stop.** They cover the rules, and assume that memory doesn't run out. None covers
what the page shows, what a click or a tap does, saving in the browser (saved.stet), or reading a
damaged notebook. So damage, an older release or two tabs that save at once can still lose work or
lower a count of hints, as The rules and Limits describe. The proof that an order can be filled would
hold even if it had no wishes, so what each order asks is only tested.

**Only tested:**

- That all hundred orders have the seed, unfurlings, allowance and wishes that they were first
  sent with, and that none can be filled with a single word, even a later one. The build derives
  them, so it can't finish unless they all get made.
- Which words are in the list, their sequence under each letter, and that Surprise me can draw the
  later ones.
- That Enter in the Seed field saves no change unless a word has been chosen.
- That a specimen's buttons and Undo can be reached under as many as nine notices, at seven sizes of
  window.
- That picking a hint's letter opens its words, brings them into view and leaves the saved notebook
  as it was.
- That the picker and its longest words are whole at 320 pixels wide, with larger text too, and that a
  label's long list takes two lines. The tests see only the typeface that their browser has, which was
  Liberation Serif.
- That the controls call the proved functions, that each wish is worded as it's judged, that the page
  shows the right figures, and that a share is never shown on the wrong side of a limit.
- Which change a hint names when several would do. It's proved to be the first by the code's own
  ranking, and that ranking is tested against a slow model, from every draft of the two-word orders.
- The sequence of the finder's words, the wording of hints and counts, and that a hint stays until
  its words change and is never shown for others.
- That a hint comes within two seconds has only been timed by hand. The search runs in a worker, and
  over all hundred orders in Chromium, the slowest took under a second.
- That the rest of the herbarium runs from newest to oldest, and that Undo puts a specimen back where
  it was. If others have been discarded or pressed again since, it may be a place or so out.
- What's recovered from a damaged notebook, that an earlier release's is carried on, and that two tabs
  keep each other's work. That a save outlasts a crash has only been tried by hand.
- That a fern laid out in full detail has just the leaves and buds that are counted, and that the
  letters spelled out below it are right, up to four unfurlings. Of the painting itself, the tests
  read only a sample of pixels.
- That a frond that's too small to draw has the color of one of its own leaves, or else of its buds.
- That a tap picks the letter whose color or tag is under it, on a few random ferns, magnified up to
  4,096 times.
- Reloading, links, pictures, gestures, the layout on a phone, where the focus goes, and that the
  reminder hides no control that has it.

**Checked at run time:** the sums and indexes outside counting and judging that the prover didn't
settle, as in the drawing and the labels. `stet check -v` lists them.

## The code

It's all in site/src, apart from one test, test/large_text.py, which sets the browser's font size.

| Part | Files |
|-|-|
| Rules | words, fern, spelling, census, wish, order, postbag, wild, notebook, recipe, specimen |
| Help | finder finds words, answers finds every fern that fills an order, and hint picks the nearest |
| Drawing | sketch lays a fern out, paint puts it on a canvas and tells what a tap is on, and plate presses it |
| State | saved |
| Views | app, the rooms orders, greenhouse and herbarium, the bench and picker that the first two share, advice, which shows hints, and phrase, for the letters that can be picked in wishes and hints |

It uses Stet's look, tabs, dialog, toasts, tooltips, combobox, icons, data_table and gestures.
From extra/zoomable it takes only the buttons, since its frame enlarges a finished picture, and a
fern has to be drawn afresh to show more. It leaves extra/panes and widgets/shortcuts, since the
panels need no resizing and the only keys belong to the canvas. It leaves extra/undo, since the
greenhouse's steps are saved in the notebook, where every tab shares them. The finder isn't a
dialog, which would cover the fern and the hint while a word is chosen.
