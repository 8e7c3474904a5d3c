# Reviews

## 2027-01-08, of 4849e78

One bug, on touch screens. None found in Spin now, the forecast or the wheels' totals.
Lists are in the order sun/wind/drizzle/storm/snow.

### Bug: scrolling the page with a finger changes and saves the wheels

- **Input.** In Chromium with touch emulated at 390 by 800, open
  `?wheels=9_2_15_1_6-50.25.1.24.0-20.15.25.25.15-35.10.30.20.5-25.15.45.15.0-30.15.10.0.45`.
  Put a finger on the track of "Storm after sun", four fifths of the way along, and swipe straight
  up to scroll down the page. Then reload.
- **Right answer.** The page scrolls, and the sun's wheel is still 50/25/1/24/0. The reader asked
  for no change, and on a phone they have to scroll past all five cards to reach the forecast.
  Sliders cover over a quarter of each card, and the one for its length runs right across it.
- **What it did.** The page scrolled 285 px, and the wheel became 11/5/0/84/0, with drizzle's wedge
  gone. That was saved with no notice, and Undo had scrolled out of sight. After the reload the old
  wheel was lost for good.
- The same swipe from the left end of "Length of sun", 20 seconds into the spell, cut the length
  from 9 to 1 and started a spin. From the right end of Volume, it raised that from 70 to 100.
- A bare slider in this Chromium moves in the same way. No real phone was tried.

### For the owner to decide

README.md names each of these. I tried them, and each could bother a reader.

- **Spin now on a wheel with no way out.** Choose Two fates, skip to snow, go to Just the view and
  press Spin now. The tip promises a change, the wheel spins, and it lands on snow again. Nothing in
  that view says why. Endless winter always ends this way. Should the page say so?
- **Very quiet sound in a hidden tab falls behind.** With Clockwork at volume 2, the sound was
  brought up to date only once a minute, so it would miss about two spells in three. At volume 4
  that happened now and then, and at 6, 10, 25 and 70 it never did in nearly nine minutes. Is that
  acceptable for someone who reads with it turned right down?
- **A saved climate that can't be read is dropped without a word.** With a saved length of 31, the
  page showed Changeable and no notice. Choosing Long summer then overwrote the saved wheels without
  asking. I had to edit the storage to get there. Should it warn, or keep a copy?

### What I tried

All of this was on the built page, in Chromium.

- **Spin now:** the ticket's cases 2, 3, 5 and 7 in real time, a second press, and repainting the
  wheel to 100 and to 99 as it turned. In 1,240 spins on a hurried clock, the pointer, the caption
  and the weather always agreed. Case 3's wheel gave 348/115/0/203/34, and case 4's gave
  0/152/298/0/0.
- **The forecast:** 1,500 climates, many with wedges of 1 and 99, lengths of 30 or several endings.
  Every share, stay, times an hour and warning matched a separate calculation in exact fractions.
- **Editing:** strokes by mouse and by touch, letting go outside the wheel, Escape, a right click in
  mid-stroke, Undo and Redo from several controls and behind the dialog, and Keep mine.
- **Saving:** damaged and oddly encoded links, Back after opening a link, a second tab, a frozen
  tab, and storage that's blocked or full, which the page reports.
- **Layout:** widths from 320 to 2,560, with the longest times on show. None scrolls sideways.
- The yard and the synthesizer were read, but I didn't measure the sound or listen to it.

### What's called proved

I planted three slips in a scratch copy, and all 129 claims were still proved: an overdue spin that
goes by Spin now's odds, a skip that nobody asked for, and a Keep mine that replaces the wheels.
The tests caught the first and the last. The program has none of these slips, but README.md said
that proofs or the compiler ruled them out, so I corrected it.
