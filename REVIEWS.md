# Reviews

Five of these findings have since been fixed: the first bug of each review, the notice over Discard,
Enter in the Seed field, and Your words with larger text. The rest are open.

## 2027-01-08, at 6acf9a4

Two bugs, neither of which loses work or gives a wrong count. Everything here was seen on the built
site, in Chromium.

### Bugs, worst first

**1. Tapping a leaf can pick another letter.**

- Input: in a new notebook, in a window of 1280 × 800, turn to order 4 and choose ZEBRA and EGRET.
  Once the fern has unfurled, click the R that's printed on the large red leaf just above the round
  Z, at (599, 446) in the window.
- Right answer: "R grows into…", since README.md says "Pick a letter, or tap its leaf", and nothing
  is drawn over that R.
- What it did: it showed "T grows into…", with T's words.
- It's common. On the ticket's BRACKEN-4-CROZIER-RACHIS-AZOLLA in the greenhouse, the Z at (604, 400)
  opens S. On the ferns that orders 1 to 40 were derived from, I clicked the middle of every printed
  letter that nothing covers. Of 1,296 clicks, 65 picked another letter, on 25 of the 40 ferns.

**2. A herbarium thumbnail keeps its old date when another tab presses its fern again.** This is slight.

- Input: PINNA-3 was pressed for pleasure on 2026-12-31, and is still in the greenhouse. On
  2027-01-08, leave the herbarium open in one tab, and press that fern again in another.
- Right answer: the thumbnail's label says Jan 8, 2027, since that's now the specimen's date.
- What it did: the thumbnail still said "Dec 31, 2026", while opening it showed "Jan 8, 2027".

### For the owner to decide

These could hurt a player. README.md names all but the last two.

- **A notebook that's cut short is set aside with no warning.** With its last two characters gone, the
  herbarium said "Nothing has been pressed yet". The text is kept as "notebook.unread", but the page
  doesn't say so or offer it back.
- **A tab left open from before the six words overwrites a draft that has one.** A new tab saved EEL
  and RACHIS for order 1. The old tab showed EEL and REED, and taking back EEL there saved just REED,
  with no warning. A specimen with RACHIS was kept.
- **Two tabs that save at once lose a change, with no warning.** It happened in 8 of 10 tries with
  clicks at the same instant, and in none at 20 ms or 100 ms apart.
- **What's pressed during a rollback to a `:local` release disappears on rolling forward.** The
  herbarium went from two specimens to one.
- **A rollback to before hints were counted can earn a false "Grown unaided".** I took a hint, rolled
  back, turned the order, rolled forward and pressed again. README.md says that a tab left open drops
  the counts too, but that tab refused to save and said so, and the count stayed.
- **Go back can't be taken back.** After Surprise me and Go back, the surprise is gone for good.
- **A notice can cover a specimen's last button.** For 10 s after a discard, its notice covers the next
  specimen's Discard: about half of it at 1280 × 800, and all of it at 320 × 568. There Undo lies over
  part of it.

### Tried, with nothing wrong

- All hundred orders, played from random drafts to the press by following 529 hints and picking each
  hint's letter. A separate program that tried every set of words agreed with each tally, wish and
  number of changes. Each specimen had the right count of hints, and no hint took over 0.5 s.
- 200 random greenhouse ferns, reached by Go back, and one with 4.9 billion tips. The counts were
  exact, and none ran off the canvas. The largest was also magnified 4,096 times.
- The new words as seeds, in the finder, in links, after a reload, on labels and at 320 pixels wide.
  The picker also holds them in the wider DejaVu Serif, though BRACKEN then touches its border.
- Double clicks and taps, filling an order another way and then back, Discard and Undo, saving a
  picture, dark mode, bad links, and serving the site from a folder.
- Damaged and huge hint counts, full storage, no worker, and killing the browser 1 s after a press.

Not tried: other browsers, a real phone, a screen reader, and the page's first-choice typefaces.

## 2027-01-09, at 3ec0ef9

A second review, of what the first left out. It found two bugs, both in the drawing. Neither loses
work or gives a wrong count. Everything here was seen on the built site, in Chromium. The code hasn't
changed since the first review, so its findings are still open.

### Bugs, worst first

**1. A fern with no leaves, and no A in it, is painted as if it were covered in A leaves.**

- Input: open `?fern=DEER-9-DEER-EIDER-REED-IRIS-SEED` in a window of 1280 × 800, and plant it.
- Right answer: a fern in the colors of its own letters, D, E, I, R and S, as it is at 4 unfurlings.
  Color is how the page shows which leaves a fern has, and this one has "0 leaves and 2,497,664 buds".
- What it did: nearly all of the fern is in leaf shapes of A's gold, #9a7a1c, beside the words "There
  are no leaves, only buds." So is its pressed specimen. The gold takes over by 6 unfurlings, and
  magnifying it shows green, red and blue buds there.

**2. An earlier unfurling can run off the top of the sheet.** This is slight.

- Input: open `?fern=MOSS-12-MIST` at 1280 × 800, plant it, and click the 4 under the fern.
- Right answer: the whole fern, since it isn't magnified.
- What it did: the top of the highest I leaf is cut off, and Zoom out and Show all can't bring it
  back. YEAST-12-STEM is cut at each of unfurlings 4 to 8. It happened on 2 of 150 random greenhouse
  ferns, and on none of the hundred that the orders were derived from.

### For the owner to decide

README.md names none of these.

- **If the browser's graphics process restarts, the pictures go blank.** I crashed it on purpose, and
  30 s later the fern and the herbarium's thumbnail were still empty. The fern came back when it was
  next redrawn, and the thumbnail only on leaving the herbarium and returning.
- **Clicking the Seed field and pressing Enter changes the seed to ASH,** though the field says FROND
  and nothing was typed. The list opens with its first word highlighted, and not the present seed.
- **With larger text on a phone, Your words runs out of its panel.** Choose CROZIER and then BRACKEN,
  at 320 pixels wide with a default font size of 20, or at 390 with 24. The button that takes back
  BRACKEN is out of sight until the panel is scrolled sideways.
- **In high-contrast mode, the open room's name is hard to read.** It's gold on cyan.
- **One drag of the Unfurlings slider is many steps of Go back.** After a drag from 8 to 0, Go back
  gave 1, and seven more steps were left.

### Tried, with nothing wrong

- 3,000 random clicks, shared between a desktop tab and a phone-sized one, with the animation on.
  After each, both tabs' words, tallies, captions and counts agreed with the saved notebook and a
  separate counter. No specimen went except by Discard, and no count of hints fell.
- A tab brought back by the browser's Back button, and a frozen one, after another tab had saved.
- Closing or reloading straight after a save, and a clock that's set back. Killing the browser after
  a discard, and reopening a killed one at a link or in two tabs. Storage that's blocked altogether.
- 1,101 specimens with 1,000 steps of Go back, where the longest pause was 0.3 s. Pressing the
  hundredth order, and seven discards that were all undone.
- Dates in six time zones and languages, from UTC−10 to UTC+14. Links with other parameters, and
  Copy link on a site without HTTPS.
- Pinches in three directions, a drag that ends off the canvas, the keyboard's focus after pressing
  and discarding, phones held sideways, and the picker at 42 widths from 320 to 2,560 pixels.

Not tried: other browsers, a real phone, a screen reader, and the page's first-choice typefaces.
