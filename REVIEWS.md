# Reviews

## 2027-01-08, second review, of 3994fcd

Two more bugs. The code hasn't changed since the first review, below, so its bug and its questions
still stand. This one looked where that didn't: at the sound, the scene, the keyboard and long use.

### Bug: after one failed download, Listen stays dead and blames the browser

- **Input.** Open the page and let it load. Have the server drop every request, as when a train goes
  into a tunnel, and press Listen for the first time. Bring the server back, and press Listen again.
- **Right answer.** The second press brings sound, since nothing is wrong any more. README.md says
  that Listen starts the sound, and that the page says why if it's refused. So the first press
  should say that something couldn't be loaded.
- **What it did.** The first press said "This browser can’t make the sound. It needs Web Audio, on
  an https page." So did all three presses with the server back, the last over a minute later. They
  made no sound, and asked the server for nothing. After a reload, the same browser played at the
  first press. But the notice gives a reader no reason to try that, and a reload loses Undo.
- Once there has been sound, Mute and Listen work with the server down.

### Bug: on coming back to the tab, lightning strikes in sunshine and empty gutters drip

- **Input.** With reduced motion off, open
  `?wheels=100.0.0.0.0-0.100.0.0.0-0.0.100.0.0-100.0.0.0.0-0.0.0.0.100`. Press Listen, skip to
  storm, and go at once to another tab. Come back after three minutes. The storm lasts 20 seconds,
  and sun follows for good. Thunder comes by chance, and about one such storm in thirteen has none.
- **Right answer.** A dry, sunny yard, with no lightning and no drips. The storm ended 160 seconds
  ago, and the gutters ran dry over a minute ago. SPEC.md has gutters drip only with water they've
  collected, and README.md says that the weather goes on while you read in another tab.
- **What it did.** As the tab came back, the sky flashed and a bolt of lightning came down beside
  the sun. Two drips fell from each gutter, while the gauges said "0 drops" and "dry". It's over in
  about a second, but reading in another tab is what the page is for.
- With the tab in view until the gutters were dry, lightning came only in the storm, and leaving and
  coming back afterward showed nothing wrong.

### For the owner to decide

- **Trying a friend's link can cost you your own wheels.** README.md names this gap. Make your own
  wheels, open a link in a new tab, choose "Use the link’s", and close that tab. The first tab now
  has the link's wheels too, and its Undo is empty, so yours are gone. The page did ask, but a
  reader may expect the first tab to keep them. Should the question say so, or the page keep a copy?

### What I tried

All of this was on the built page, in headless Chromium. Nobody has yet listened by ear.

- **The sound, measured:** nearly seven minutes at full volume, through every weather, a thaw and a
  storm on deep snow. It had no gaps once it had begun, and never clipped, with a peak of 0.95. Deep
  snow took a storm's average pitch from about 2,200 Hz to 550, and it came back as the snow melted.
- **The yard:** gutters dripped on after rain and filled in a thaw, and wind took snow without
  filling them. Birds left in wind and storm, and came back in sun and snow.
- **Long use:** 200 rounds of Mute and Listen, 24 hours of weather on a hurried clock, and 200 trips
  to Just the view. The sound had no gaps after the rounds or during the hours, and the page's heap
  stayed under 5 MB.
- **The keyboard:** the order of Tab, the Climate list and its dialog, and Undo with Caps Lock and
  with emulated Russian, Greek, Hebrew and German keys.
- **The picture:** eight presses of Spin now, frame by frame, in which the wheel never ran backward
  or jumped as it landed. Also forced colors, large type, and Just the view on a phone both ways up.
- The issue left out the check of what README.md calls proved.

## 2027-01-08, of 4849e78

One bug, on touch screens. None found in Spin now, the forecast or the wheels' totals.
Lists are in the order sun/wind/drizzle/storm/snow.

### Bug: scrolling the page with a finger changes and saves the wheels

- **Input.** In Chromium with touch emulated at 390 by 800, open
  `?wheels=9_2_15_1_6-50.25.1.24.0-20.15.25.25.15-35.10.30.20.5-25.15.45.15.0-30.15.10.0.45`.
  Put a finger on the track of "Storm after sun", four fifths of the way along, and swipe straight
  up to scroll down the page. Then reload.
- **Right answer.** The page scrolls, and the sun's wheel is still 50/25/1/24/0. The reader asked
  for no change, and on a phone they have to scroll past all five cards to reach the forecast.
  Sliders cover over a quarter of each card, and the one for its length runs right across it.
- **What it did.** The page scrolled 285 px, and the wheel became 11/5/0/84/0, with drizzle's wedge
  gone. That was saved with no notice, and Undo had scrolled out of sight. After the reload the old
  wheel was lost for good.
- The same swipe from the left end of "Length of sun", 20 seconds into the spell, cut the length
  from 9 to 1 and started a spin. From the right end of Volume, it raised that from 70 to 100.
- A bare slider in this Chromium moves in the same way. No real phone was tried.

### For the owner to decide

README.md names each of these. I tried them, and each could bother a reader.

- **Spin now on a wheel with no way out.** Choose Two fates, skip to snow, go to Just the view and
  press Spin now. The tip promises a change, the wheel spins, and it lands on snow again. Nothing in
  that view says why. Endless winter always ends this way. Should the page say so?
- **Very quiet sound in a hidden tab falls behind.** With Clockwork at volume 2, the sound was
  brought up to date only once a minute, so it would miss about two spells in three. At volume 4
  that happened now and then, and at 6, 10, 25 and 70 it never did in nearly nine minutes. Is that
  acceptable for someone who reads with it turned right down?
- **A saved climate that can't be read is dropped without a word.** With a saved length of 31, the
  page showed Changeable and no notice. Choosing Long summer then overwrote the saved wheels without
  asking. I had to edit the storage to get there. Should it warn, or keep a copy?

### What I tried

All of this was on the built page, in Chromium.

- **Spin now:** the ticket's cases 2, 3, 5 and 7 in real time, a second press, and repainting the
  wheel to 100 and to 99 as it turned. In 1,240 spins on a hurried clock, the pointer, the caption
  and the weather always agreed. Case 3's wheel gave 348/115/0/203/34, and case 4's gave
  0/152/298/0/0.
- **The forecast:** 1,500 climates, many with wedges of 1 and 99, lengths of 30 or several endings.
  Every share, stay, times an hour and warning matched a separate calculation in exact fractions.
- **Editing:** strokes by mouse and by touch, letting go outside the wheel, Escape, a right click in
  mid-stroke, Undo and Redo from several controls and behind the dialog, and Keep mine.
- **Saving:** damaged and oddly encoded links, Back after opening a link, a second tab, a frozen
  tab, and storage that's blocked or full, which the page reports.
- **Layout:** widths from 320 to 2,560, with the longest times on show. None scrolls sideways.
- The yard and the synthesizer were read, but I didn't measure the sound or listen to it.

### What's called proved

I planted three slips in a scratch copy, and all 129 claims were still proved: an overdue spin that
goes by Spin now's odds, a skip that nobody asked for, and a Keep mine that replaces the wheels.
The tests caught the first and the last. The program has none of these slips, but README.md said
that proofs or the compiler ruled them out, so I corrected it.
