# Reviews

## 2027-01-08, at 6acf9a4

Two bugs, neither of which loses work or gives a wrong count. Everything here was seen on the built
site, in Chromium.

### Bugs, worst first

**1. Tapping a leaf can pick another letter.**

- Input: in a new notebook, in a window of 1280 × 800, turn to order 4 and choose ZEBRA and EGRET.
  Once the fern has unfurled, click the R that's printed on the large red leaf just above the round
  Z, at (599, 446) in the window.
- Right answer: "R grows into…", since README.md says "Pick a letter, or tap its leaf", and nothing
  is drawn over that R.
- What it did: it showed "T grows into…", with T's words.
- It's common. On the ticket's BRACKEN-4-CROZIER-RACHIS-AZOLLA in the greenhouse, the Z at (604, 400)
  opens S. On the ferns that orders 1 to 40 were derived from, I clicked the middle of every printed
  letter that nothing covers. Of 1,296 clicks, 65 picked another letter, on 25 of the 40 ferns.

**2. A herbarium thumbnail keeps its old date when another tab presses its fern again.** This is slight.

- Input: PINNA-3 was pressed for pleasure on 2026-12-31, and is still in the greenhouse. On
  2027-01-08, leave the herbarium open in one tab, and press that fern again in another.
- Right answer: the thumbnail's label says Jan 8, 2027, since that's now the specimen's date.
- What it did: the thumbnail still said "Dec 31, 2026", while opening it showed "Jan 8, 2027".

### For the owner to decide

These could hurt a player. README.md names all but the last two.

- **A notebook that's cut short is set aside with no warning.** With its last two characters gone, the
  herbarium said "Nothing has been pressed yet". The text is kept as "notebook.unread", but the page
  doesn't say so or offer it back.
- **A tab left open from before the six words overwrites a draft that has one.** A new tab saved EEL
  and RACHIS for order 1. The old tab showed EEL and REED, and taking back EEL there saved just REED,
  with no warning. A specimen with RACHIS was kept.
- **Two tabs that save at once lose a change, with no warning.** It happened in 8 of 10 tries with
  clicks at the same instant, and in none at 20 ms or 100 ms apart.
- **What's pressed during a rollback to a `:local` release disappears on rolling forward.** The
  herbarium went from two specimens to one.
- **A rollback to before hints were counted can earn a false "Grown unaided".** I took a hint, rolled
  back, turned the order, rolled forward and pressed again. README.md says that a tab left open drops
  the counts too, but that tab refused to save and said so, and the count stayed.
- **Go back can't be taken back.** After Surprise me and Go back, the surprise is gone for good.
- **A notice can cover a specimen's last button.** For 10 s after a discard, its notice covers the next
  specimen's Discard: about half of it at 1280 × 800, and all of it at 320 × 568. There Undo lies over
  part of it.

### Tried, with nothing wrong

- All hundred orders, played from random drafts to the press by following 529 hints and picking each
  hint's letter. A separate program that tried every set of words agreed with each tally, wish and
  number of changes. Each specimen had the right count of hints, and no hint took over 0.5 s.
- 200 random greenhouse ferns, reached by Go back, and one with 4.9 billion tips. The counts were
  exact, and none ran off the canvas. The largest was also magnified 4,096 times.
- The new words as seeds, in the finder, in links, after a reload, on labels and at 320 pixels wide.
  The picker also holds them in the wider DejaVu Serif, though BRACKEN then touches its border.
- Double clicks and taps, filling an order another way and then back, Discard and Undo, saving a
  picture, dark mode, bad links, and serving the site from a folder.
- Damaged and huge hint counts, full storage, no worker, and killing the browser 1 s after a press.

Not tried: other browsers, a real phone, a screen reader, and the page's first-choice typefaces.
