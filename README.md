# The Forecaster's Wheels

This page makes background sound for reading, from weather whose odds you paint. Sun, wind, drizzle,
storm and snow each have a wheel. When a spell of one weather ends, its wheel spins to pick the
next.

The yard remembers what has passed. Gutters drip after rain and in a thaw, wet ground splashes and
holds its leaves down, snow muffles everything, and five birds, each with its own song, come back
one by one. Every sound is synthesized in the page.

## Try it

You need Stet, whose pages are experimental, and Node 22.15 or later. The page has only been tried
in Chromium. Run this from the project's top, and open <http://127.0.0.1:8080>.

    stet run --watch

The figures below are those of a first visit.

1. **Paint a wheel.** Press the white paint pot, Paint snow. On the wheel headed "After sun", press
   on the white wedge, and sweep clockwise until the Snow figure below reads 32. The five figures
   are now 15, 18, 30, 5 and 32, so snow follows sun 32 times in a hundred.
2. **Read the forecast.** Snow's share of the time has risen from 10.8% to 21.2%. Under that it says
   "21.0 times an hour · stays 0:36", which is how often snow comes and how long it stays.
3. **Listen.** Press Listen, and skip to drizzle with the button at the top of its card. After ten
   seconds, skip to sun. The rain fades, and the gutters go on dripping.
4. **Settle down to read.** Press Just the view to put the wheels away, or go to another tab.

The five wheels and the lengths of their spells make a *climate*. The Climate list has ready-made
ones. Try "Rainy afternoon" for long spells, and "Two fates" for weather that never ends.

## What is proved, and what is only tested

What's proved holds for every input, within these limits:

- The proofs are about what a step does, such as a spin, a skip or a forecast. It's only tested that
  the page takes the right step at the right time, goes by the climate and the beat on show, and
  never crashes or hangs.
- They count time in ticks. It's only tested that the page makes five ticks a second.
- They take the browser's random numbers to be fair, and rely on Stet's experimental model of a
  page.

**Each wheel's wedges total exactly one hundred.** This is proved of every wheel, however it was
made. It's also proved that resizing one wedge keeps the others in proportion, as nearly as whole
slots allow, and never swaps two of them in size. It's only tested that no other wedge grows as a
slider goes up, and which slots a stroke paints.

**A wedge of zero is never chosen.** It's proved that each wedge covers as many of the wheel's
hundred slots as its size, and that every spin brings the weather that its slot has when it stops.
It's proved that an ordinary spin is equally likely to stop at any slot, and that a wheel is laid
out for drawing by those same slots, except during a stroke. It's only tested that every spin that
comes by itself, even an overdue one, is an ordinary spin, and that the picture stops on the right
slot.

**Spin now brings a different weather, unless the present one fills its own wheel.** This is proved,
and so is that the others keep their relative odds, to within one in a trillion, on the wheel as it
is when it stops. It's proved that a press starts one spin of the usual length, does nothing while
the wheel is turning, and saves no change to the climate. It's only tested that it works in both
views, leaves the wheel on show and the forecast alone, and makes no step for Undo.

**A spell that's left alone lasts its weather's length times the beat, including its spin.** This is
proved, and so is that every spin or skip begins a full spell. It's proved that under a new length
or beat, the time that has passed counts, a turning wheel finishes, an overdue spin starts by the
next tick, and the yard keeps its speed. It's only tested that an overdue spin starts at once, that
the page never skips or spins early unasked, and that the times on show are right.

**The forecast gives each weather's true long-run share of the time.** A *trap* is a weather, or a
round of two to four, that the wheels can never leave, and the forecast warns of each.

- It's proved that the page finds exactly the weather that can be reached, and gives any other a
  share of zero. It finds every trap, once, and nothing else. If there's none, every weather leads
  to every other.
- The shares of the time are checked on every call, and so are the shares of the spells, which give
  the chance of ending in each trap, whatever the lengths. An answer that fails isn't shown, and
  it's proved that only the true shares pass.
- A *stay* is all the spells of one weather in a row. It's proved that the average stay is a spell's
  time divided by the chance that its wheel leads out, and that times an hour are the weather's
  share of an hour divided by that. Each is rounded once, with halves up. A weather that fills its
  own wheel has neither figure.
- It's only tested that the checks pass, that the figures match slow models and a simulated day,
  that the two kinds of share agree when every length is 1, and that the page shows them rightly.

**Gutters drip only with water they've collected.** It's proved that each collects just the rain and
the snow that melted, that each drop is still in it, has dripped or has overflowed, and that only
what doesn't fit overflows. It's proved that each gets its turn to drip at every tick, that it drips
dry once no more water comes, and that a spin or a skip leaves the whole yard as it was.

It's also proved that each report for the synthesizer has the true counts of drips. That starts a
drip's sound when a count has risen, at most once for each drip, and never for drips from before it
began. The compiler checks that nothing else asks for those sounds. It's only tested that each
report arrives, that each sound is played once, and that the right drips are drawn.

**Birds return after a quiet spell.** It's proved that a storm clears them off, and that after wind
or rain none returns until there have been twelve seconds on end of sun or snow. At least one is
there by then, and all five after 28 seconds. It's only tested that just those are drawn and heard.

**A link or a ready-made climate asks before it replaces your own.** It's proved that the step that
swaps it in waits for a yes. It's only tested that it can't get in another way, and that the page
can tell your climate from a ready-made one.

**No key changes the climate in Just the view.** This is proved of the page's shortcuts. It's only
tested that no other key does, and that Undo and Redo work again afterward.

**The button says whether there's sound, and only Listen ends a Mute.** It's proved of the table in
state/playback.stet that the browser can't undo a Mute, and that otherwise the page plays just when
the browser runs the audio. The button says Mute while it plays, and Listen once the browser has
stopped it or refused, or the synthesizer can't be had. It's only tested that the page tells that
table what happens, within two seconds, and obeys it.

**The rest is tested at most.** That includes saving, links, Undo, scrolling, how everything sounds,
and the finer rules below. Sound is tested by measuring it, and nobody has judged it by ear. Scripts
stand in for a touch screen, a call and a failing server, and no real phone or call has been tried.

## The finer rules

### Changing the wheels

- You can resize wedges by painting, by dragging a wheel's pegs, or with the sliders, which also
  take the arrow keys.
- A stroke's paint shows where you put it until the stroke ends. Each weather is then gathered into
  one wedge, in a fixed order. Escape takes back a stroke that's under way.
- A slider leaves other wedges of zero at zero, unless all four are, when they grow evenly.
- A slide of a wedge or a length lasts until you let go or move the focus on. It's one step for
  Undo, and going back within it brings back any wedges that it squeezed out.
- A touch that scrolls the page changes nothing, even if it begins on a slider or only stops the
  page as it coasts. A finger moves a slider by a sideways drag, or by a tap as it lifts. On a
  wheel, it paints and doesn't scroll.

### Spells and spins

- Each visit starts on a dry, sunny morning with three birds.
- The slider at the foot of a card sets its weather's length, from 1 to 30 beats, and "One beat is"
  sets the beat. A spin takes three seconds.
- A length takes effect as its slider moves, so sliding it below the time that has gone starts the
  spin, even if you then slide it back.
- A skip or a spin that comes between two ticks is counted from the earlier one.
- An ordinary spin can bring the same weather again. Spin now passes over that weather's wedge, so
  the picture may jump if you resize the wedge as the wheel turns.
- While the present weather fills its own wheel, the spinner says "No way out" in both views, and
  the tip for Spin now names it, as in "This wheel has only snow". A press still spins the wheel,
  and brings the same weather.
- A skip ignores the odds, so it can get you out of a trap. The present weather's button says Now,
  and doesn't start the spell again.

### The forecast

- It assumes that you leave the wheels to spin by themselves.
- Shares are exact fractions, shown to the nearest tenth, so they may total from 99.8 to 100.2.
- If the wheels could end in more than one trap, each ending has its own shares and times an hour.
  The forecast averages them by the endings' chances, and says so.

### Saving, links and Undo

- The climate, the beat and the volume are saved in the browser. Copy a link shares just the
  climate.
- A link has its lengths before its wheels, as in `?wheels=9_2_15_1_6-40.18.30.5.7-…`, unless
  they're all 1. Wheels that were saved or linked without lengths have every length 1.
- A link with a bad length, or a wheel that doesn't add up, is refused whole. A saved climate that
  can't be read, as for those reasons, gives way to Changeable with no notice.
- Ctrl+Z or ⌘Z undoes a step. All tabs share one climate, and each has its own Undo, which lasts
  until you reload.
- Whatever other tabs do is one step for Undo in this tab, after its earlier steps, until you next
  change, undo or redo something here. Redo brings it back. If they change the climate and then
  change it back, that leaves no step.

### Sound

- The sound follows the volume and the weather, even in a hidden tab, until you press Mute.
- If the browser stops the sound, as it may for a call, it returns when the browser restarts it, or
  at one press of Listen, even if the audio was closed.
- However it stops and however soon it comes back, it's that of the present weather, from one
  synthesizer, with no old drips or thunder. But if the browser stops and restarts it before telling
  the page of either, the old sound plays until the page is told.
- The browser gets a second and a half to start the audio. If it refuses or doesn't answer, the page
  says why. Meanwhile the button says Listen after an interruption, and otherwise Mute. A refused
  Listen still ends your Mute, so the sound comes if the browser starts it later.
- The page waits for the sound to load for as long as the browser does, and says Mute meanwhile. If
  loading fails, it says to check your connection.
- A failed Listen never stops a later one from working, and needs no reload.

### Time away

- The weather goes on in a hidden tab. A browser may wake one only once a minute if it's muted or
  very quiet. The weather then catches up in a jump, in which each gutter's drips are heard as one.
  After a longer sleep, it makes up two minutes at most.
- When you come back from another tab, the device wakes, or the page has stalled for over two
  seconds, you see the yard as it is now. No lightning or drip from the time away is shown, and the
  old weather doesn't fade out.

## The code

    stet prove           # proves the claims
    stet test --scripts  # runs the tests and the scripts, which need Chromium
    stet release         # writes site/dist, which has to be served over https to make sound

The page starts at site/src/app.stet, and these folders are beside it. The first two know nothing of
the page.

- **rules/** has the wheels, the climate, the passing weather and the yard. Its forecast.stet weighs
  forests.stet's forests once, for both time_shares.stet and spell_shares.stet. What a true share is
  stands apart, in long_run_time.stet and long_run_spells.stet.
- **audio/** has the synthesizer.
- **state/** has the page's vars. history.stet saves the climate and has Undo, gestures.stet has
  slides and strokes, and workshop.stet has the climate on show and what replaces it. outdoors.stet
  runs the weather, speaker.stet plays it, and visibility.stet says whether the tab is in view.
- **scene/** draws the cottage, and **views/** has the controls.

A .tests file is named for the module beside it or for its subject, such as state/spin_odds.tests.
The page tests share page_helpers.tests.

The scripts in test/ are JavaScript, and do in Chromium what a page test can't, such as hear the
audio thread, hold timers back, coast, drag with the right button and refuse to copy. They work the
page through support/page.mjs, and those that listen add support/wiretap.mjs.

The page uses Stet's look, icons, toasts, tooltips, dialog, shortcuts and extra/undo. It leaves out
extra/data_table, since the forecast is a chart of five bars with nothing to sort or filter, and
extra/gestures, which pans and zooms, where a stroke needs an angle round a hub.
