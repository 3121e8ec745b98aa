# A Fern of Acrostics

This is a word puzzle for the browser. You give letters words, and at each **unfurling** every letter
that has a word sprouts it as a smaller frond. Letters with no word end as **leaves**. A hundred
collectors have sent orders for particular leaves, and you find a few words that grow them.

## Start it and fill an order

Run `stet run --watch`, which needs Node 22.15 or later, and open http://127.0.0.1:8080.

1. Order 1 asks you to grow FERN with up to 2 words. After 4 unfurlings it must have at least 90% L
   leaves, and no D leaves.
2. E already grows into EEL and R into REED, so one unfurling turns FERN into F EEL REED N. After
   four, 86.0% of the leaves are L and 4 are D, so neither wish is met.
3. Under "R grows into…", choose **REEL**. Now 95.3% of the leaves are L, and none is D.
4. Click **Press this fern**, or **Press it** in a narrow window. You get a specimen named
   *Fernopteris eelifolia var. reelata*, and can go on to order 2.

To see another letter's words, pick its tile or tap its leaf. If you're stuck, open the word finder or
ask for a hint. Scroll, pinch or use the buttons to magnify a fern, and its smallest fronds open up.

In the **Greenhouse** you can grow any seed from the list for pleasure, with up to 8 words and 12
unfurlings. The **Herbarium** keeps your specimens, and each can be saved as a picture or sent as a
link.

## The rules

SPEC.md is the brief, and these rules complete it. A **draft** is the player's fern for an order, and
the **notebook** is all that the browser saves.

### Rules that must always hold

1. **A letter has at most one word,** which begins with that letter and is from the built-in list.
2. **Counts are exact,** however small the fronds are. A large leaf counts the same as the smallest.
3. **Every order can be filled** within its allowance of words.
4. **An order's number always asks for the same thing, and no word ever leaves the list,** since saved
   work and links depend on both. site/src/golden pins them.
5. **An order counts as filled only if a saved fern does fill it,** and then it stays filled.
6. **A pressed fern stays until the player discards it,** and one that fills an order can't be
   discarded.
7. **A hint leads the shortest way,** and never changes the fern. A count of hints never goes down.

Damage to the notebook, an older release or two tabs that save at once can still lose work or lower a
count, as Saving and Limits describe.

### Words and orders

- A letter that has a word is never a leaf. After the last unfurling it's a curled **bud**, and buds
  don't count toward any share. So one way to have no D leaves is to give D a word.
- A, B, C, P, R and S have seven words each, and the other letters six. A letter's words are listed
  with the shortest first, and then alphabetically.
- An order's **terms** fix the seed, the number of unfurlings and the allowance of words. Any fern that
  keeps them and meets every wish fills it, and orders can be tried in any sequence.
- Shares are judged exactly, with both limits included. They're shown rounded down, and one that's
  just past a limit reads "over 30%".
- Orders are derived without the six later words, AZOLLA, BRACKEN, CROZIER, PINNA, RACHIS and SORUS,
  which are otherwise like any word and can fill one. Changing wild.stet or postbag.stet could change
  the orders.

### The word finder and hints

- The finder is in orders and the greenhouse, and costs no hint. A letter in a wish opens it at that
  letter. Choosing a word there is the same as choosing it under its first letter.
- It lists every word that holds the letter after its first. Words whose first letter is in the fern,
  as the tiles show it, come first. In each group, more copies lead, and then it's alphabetical.
- It takes the place of a letter's own words, which come back when a leaf is tapped, a hint's letter
  is picked or the order turns.
- A **change** gives a letter a word, swaps its word or takes one back, within the allowance. Hints
  lead to the nearest fern that fills the order, even one that keeps a word whose letter never
  sprouts.
- Three askings tell how many changes are left, which letter to look at, and the change to make. None
  is offered after the third, or while the fern fills the order. If several changes would do, a hint
  names a taking back, or else a word whose letter is in the fern, and of those the first
  alphabetically.
- Picking a hint's letter, in the order or in a small screen's bottom bar, brings that letter's words
  into view and moves the focus to their heading. It changes no word and costs no hint.
- A hint stays until its order's words change, and doesn't return if they're changed back. It's worked
  out again after a reload, so it takes a moment to come.
- Each asking adds one to its order's count at once, even if the words change before the hint comes.

### The greenhouse and the herbarium

- Go back takes back the greenhouse's latest change, even one from a link, another tab or an earlier
  visit. It remembers a thousand changes, and can't itself be taken back.
- In the Seed field, Enter picks the highlighted word. None is highlighted until the player moves
  through the list or types something, and an emptied field counts as nothing typed.
- The herbarium shows one specimen for each filled order, and one for each other fern. The same words
  in another sequence make another fern, with its own name and link.
- A specimen is shown as grown for pleasure if it doesn't fill the order that it was saved for, or if
  another fern has filled that order since.
- A specimen that fills an order says what the count of hints was when it was pressed, if that was
  recorded. Others, and those from links, say nothing about hints. Pressing the same fern again gives
  it that day's date and count.

### The drawing and the layout

- A frond that's too small to draw looks like a leaf, on specimens too. It has the color of its
  commonest leaf at the unfurling shown, or of the bud at its tip if it has no leaves.
- A tap picks the letter of the leaf, bud or frond's round tag that's painted on top at that spot, or
  the letter whose color a small frond has. It may miss by up to 10 pixels, and then picks the
  nearest.
- On a specimen's label, a list of words that's too wide for one line takes two.
- Notices never cover an open specimen's buttons. In a wide window they move to the bottom left, and
  in a narrow one the specimen ends above them. If there are too many to fit, they scroll.
- From 320 pixels wide, with a default font size of up to 24, Your words, the picker's two tabs, the
  tiles and the words to choose from are whole. They take fewer columns, and the text doesn't shrink.

### Saving

- All tabs share one notebook, so they have the same open order, hints and counts.
- A bad field costs only itself. A specimen with a bad date loses its date, and a damaged hint is
  cleared. A damaged count restarts from the most that its order's hint or specimen shows, or from 0.
- Text that isn't a JSON object is silently set aside as "notebook.unread" at the next save. The game
  then starts afresh, or from an earlier release's notebook if there is one.
- The notebook is kept in Stet's `:unsent` area, which outlasts a crash. One that an earlier release
  left in `:local` is carried on, and never changed.

## Limits

- Stet's pages are experimental, and this one has only been tried in Chromium.
- An earlier unfurling can lose a leaf's tip off the top of the sheet.
- A thumbnail keeps its old date when another tab presses its fern again.
- Pictures go blank if the browser's graphics process restarts, until they're next drawn.
- In high-contrast mode, the open room's name is hard to read.
- One drag of the Unfurlings slider is many steps of Go back.
- At 320 pixels with a default font size of 24, the rooms' tabs and the Leaves table scroll sideways.
- If the worker that finds hints can't be loaded, as when offline, the page pauses to find them.
- Two tabs that save within a few hundredths of a second of each other may lose one change.
- After a rollback to a release that saves in `:local`, players see their notebook as that release
  left it. What they add to it there isn't carried forward a second time.
- After a rollback to before hints were counted, the next save drops the counts, and the specimens say
  nothing about hints. A tab left open from that release refuses to save and says so, and the counts
  stay.
- A release from before the six later words can't read a fern that has one. It refuses the link, keeps
  the specimen without showing it, and shows the starting fern in place of a draft or the
  greenhouse's. So a tab left open from that release can overwrite a draft that has one.

## What's proved, and what's only tested

`stet prove` checks the proofs. `stet test --scripts` runs the tests, and needs Chromium and Python 3.

**Proved,** for every fern and order that the page can make, and any notebook once it has been read:

- Rules 1, 2 and 3 hold. The counts of leaves and buds are what spelling the whole fern out would
  give, and counting and judging always end and never overflow.
- No fern has more words than it's allowed. Choosing a word gives it to its letter if there's room,
  choosing it again takes it back, and neither changes another letter's word or the fern's terms.
- A fern fills an order, and can be pressed for it, just when it keeps the order's terms and meets
  every wish. Every draft keeps its order's terms.
- Rules 5 and 6 hold through every change. The next order that's offered is unfilled, if any is.
- A link or a saved fern reads back with the same seed, unfurlings and sequence of words, and no other
  fern is written the same way. A notebook's JSON reads back as the same notebook.
- Drafts and the greenhouse's fern come back with the words that were kept, and keeping one changes no
  other draft and no specimen. Go back has the fern from before each of the latest thousand changes.
- What's pressed reads back as the fern that was grown, with its day, and with its order and count of
  hints if it fills one. Pressing changes only that order's specimen, or in the greenhouse that same
  fern's.
- Discarding removes only that fern's specimen. Undo removes nothing, and brings it back with its own
  date unless the fern has been pressed again.
- The herbarium lists only what's saved, with one specimen for each filled order and each other fern.
  It begins with the one that the notebook lists last.
- The finder lists just the words that hold the letter after their first, grouped by whether their
  first letter is in the fern. Working out which letters are in the fern is only tested.
- Rule 7 holds. A hint is always found for a draft that doesn't fill its order. If it says N changes,
  no fewer would do, the change that it names is allowed, and following the hints takes just N.
- A hint is offered just when the draft doesn't fill its order, and has had fewer than three askings
  since its words last changed. That a new or changed draft gets all three is only tested.
- Asking adds one to that order's count, up to 2⁶³ − 1, and changes no specimen and no other order.
  Nothing else changes a count.

The proofs assume that memory doesn't run out. None covers what the page shows, what a click or a tap
does, saving in the browser, or reading a damaged notebook. Sums and indexes that the prover didn't
settle, as in the drawing, are checked as the page runs, and `stet check -v` lists them.

**Only tested:**

- Tests check rule 4, the sequence of each letter's words, that no single word fills an order, and
  that Surprise me can draw the later words. The proof of rule 3 would hold even if an order had no
  wishes.
- They check that the controls call the proved functions, that wishes and figures are shown as they're
  judged, and that no share is shown on the wrong side of a limit. They also cover the Seed field,
  reloading, links, pictures, gestures and the focus.
- They check the sequence of the finder's words, the wording of hints, picking a hint's letter, and
  that a hint is never shown for other words. Which change a hint names is compared with a slow model,
  from every draft of the two-word orders.
- They check what's recovered from a damaged or earlier notebook, that two tabs keep each other's
  work, and that the herbarium runs from newest to oldest. Undo puts a specimen back where it was, or
  a place or so out if others have been discarded or pressed again since.
- Up to four unfurlings, they check that the drawing has just the leaves and buds that are counted,
  and that the letters spelled out below it are right. They check small fronds' colors and taps on
  random ferns, magnified up to 4,096 times, but read only a sample of pixels.
- They check the layout on phones and with larger text, labels, notices, and that the bottom bar hides
  no control that has the focus. They see only their browser's typeface, which was Liberation Serif.

That a save outlasts a crash, and that a hint comes within two seconds, were only tried by hand.

## The code

It's written in Stet, and is all in site/src, apart from test/large_text.py. The tests share
helpers.tests. `stet release` writes the site to site/dist.

| Part | Files |
|-|-|
| Rules | words, fern, spelling, census, wish, order, postbag, wild, recipe and specimen |
| Help | finder finds words, answers finds every fern that fills an order, and hint picks the nearest |
| Saving | notebook has what's saved, its parts in notebook/ read and change it, and saved keeps it in the browser |
| Drawing | sketch lays a fern out, shapes traces it, paint paints it, and taps tells what a tap is on |
| Specimens | specimen words a label, label lays it out, and plate paints the whole sheet |
| Views | app has the rooms orders, greenhouse and herbarium, the first two share bench and picker, and advice shows hints |

It uses Stet's look, tabs, dialog, toasts, tooltips, combobox, icons, data_table and gestures. From
extra/zoomable it takes only the buttons, since its frame enlarges a finished picture, and a fern has
to be drawn afresh to show more. It leaves extra/panes and widgets/shortcuts, since the panels need no
resizing and the only keys belong to the canvas. It leaves extra/undo, since the greenhouse's steps
are saved in the notebook, where every tab shares them. The finder isn't a dialog, which would cover
the fern and the hint while a word is chosen.
