# The Forecaster's Wheels

Background sound for reading, made by weather whose odds you paint. Sun, wind, drizzle, storm and
snow each have a wheel, and the current weather's wheel spins to pick the next. The yard remembers:
gutters drip after rain and in a thaw, wet ground splashes and holds its leaves down, snow muffles
everything, and five birds, each with its own song, come back one by one after a quiet spell. Every
sound is synthesized in the page.

It's written in Stet, whose pages are experimental. It has only been tried in Chromium.

    stet run --watch     # serves the page, and needs Node 22.15 or later
    stet prove
    stet test --scripts  # some tests need Chromium, and the scripts listen to the page in it
    stet release         # writes site/dist, which has to be served over https to make sound

## Using it

- Press **Listen**. The weather goes on while you read in another tab, and **Just the view** puts
  the wheels away. The keys for Undo and Redo do nothing until the wheels are back.
- A browser may wake a hidden tab only once a minute if it's muted or very quiet. The weather then
  catches up in a jump, and each gutter's drips in that jump are heard as one. After a longer sleep,
  it makes up two minutes at most.
- When you come back from another tab, or the device wakes, you see the yard as it is now. No
  lightning or drip from the time that you were away is shown, and the old weather doesn't fade out.
- If the browser stops the sound, as it may for a call, the button goes back to **Listen**. The
  sound returns at one press, or when the browser restarts it. If it's refused, the page says why.
- If the sound can't be loaded, the button goes back to **Listen**, and the page says to check your
  connection. Once that's back, one press brings sound, with no reload.
- To resize wedges, drag a wheel's pegs, or choose a paint pot and sweep round a wheel, or use the
  sliders, which also take the arrow keys. Escape takes back a stroke, and Ctrl+Z or ⌘Z undoes one.
- A touch that scrolls the page changes nothing, even if it begins on a slider. A finger moves a
  slider by a sideways drag or a tap. On a wheel itself, it paints and doesn't scroll.
- The slider at the foot of each card gives its weather a length, from 1 to 30 beats, and **One beat
  is** sets the beat. A spell lasts its length times the beat, including the closing three-second
  spin. Try the climate "Rainy afternoon".
- A new length or beat applies to the present spell, and the time that has passed counts. A spin
  that's then overdue starts at once, and one that's already turning finishes.
- **Spin now** spins early, for a change of weather. It passes over the present weather's own wedge,
  and the others keep their odds relative to one another. It changes no wedge or length, and does
  nothing while the wheel is turning. A spin that comes by itself, even an overdue one, goes by the
  whole wheel, and can bring the same weather again.
- While the present weather fills its own wheel, the spinner says **No way out**, in both views, and
  the tip for Spin now names that weather, as in "This wheel has only snow".
- The button at the top of a wheel skips to that weather. Every spin or skip begins a full spell.
- The forecast gives each weather's long-run share of the time, how many times an hour it comes, and
  how long it stays on average. Spells of one weather in a row are one stay. It also warns of any
  weather, or round of weathers, that the wheels can never leave. Try the climate "Two fates".
- Your wheels, lengths, beat and volume are saved in the browser, and **Copy a link** shares the
  wheels and lengths. A link or a ready-made climate asks before it replaces wheels or lengths of
  your own. Wheels that were saved or linked without lengths have every length 1. A saved climate
  that can't be read gives way to Changeable, with no notice.
- All tabs share one climate, and each has its own Undo, which lasts until you reload. A change
  from another tab is a step for Undo in this one, after its earlier steps, and Redo brings it back.
  Changes from other tabs are one step together, until you next change, undo or redo something here.

## The rules that it keeps

A rule that's *proved* holds for every input. One that's *checked on every call* is tested as the
page runs, and an answer that fails isn't shown. All the proofs share these limits:

- They're about what a step does, such as a spin, a skip or a forecast. It's only tested that the
  page takes the right step at the right time, and goes by the wheels, lengths and beat on show.
- They count time in ticks. It's only tested that the page makes five ticks a second.
- They don't cover a step that crashes or never ends. It's only tested that none does.
- They take the browser's random numbers to be fair, and rely on Stet's experimental model of a
  page.

**Each wheel's wedges total exactly one hundred.** This is proved of every wheel, however it was
made. Saved or linked wheels that don't add up are refused. It's also proved that resizing one wedge
keeps the others in proportion, as nearly as whole slots allow, and never swaps two of them in size.
Which slots a stroke paints is only tested, as are taking a stroke back, and that no other wedge
grows as a slider goes up.

**Your own wheels and lengths aren't replaced unasked.** It's proved that the step that swaps in a
link or a ready-made climate replaces yours only after a yes. It's only tested that they can't get
in another way, and that the page can tell yours from a ready-made climate. Saving, links and Undo
are only tested too, as is that Undo can take back whatever another tab does.

**No key changes your wheels or lengths while they're put away.** It's proved that the page's
shortcuts save no change to them then. It's only tested that no key gets to them another way, and
that Undo and Redo work again afterward.

**Scrolling changes nothing.** This is only tested, by swiping from every control on Chromium's
emulated touch screen. No real phone has been tried.

**A wedge of zero is never chosen.**

- Proved: a wheel has a hundred slots, and each wedge covers as many as its size. Every spin stops
  at a slot, and brings the weather that the current wheel has there at that moment.
- Proved: an ordinary spin is equally likely to stop at any of the hundred slots.
- Proved: a wheel is laid out for drawing with each weather in the slots that bring it. The
  exception is a stroke that's under way, whose paint shows where you put it.
- Only tested: that every spin that comes by itself, even an overdue one, is an ordinary spin and
  not a Spin now, and that the picture stops on the right slot.

**Spin now brings a different weather, if the wheel has one.**

- Proved: it brings a different weather unless the present one fills its own wheel. The others keep
  their odds relative to one another, to within one in a trillion. If you repaint the wheel as it
  turns, this holds for the wheel as it is when it stops.
- Proved: a press starts one spin of the usual length, and does nothing if the wheel is already
  turning. It saves no change to your wheels or lengths.
- Only tested: that the button works in Just the view, that its tip and "No way out" say whether a
  change can come, that the wheel stays on show as you painted it, and that a press makes no step
  for Undo and leaves the forecast alone.

**A spell that's left alone lasts exactly its weather's length times the beat.**

- Proved: it lasts just that long, including its spin, and every spin's result or skip begins a full
  spell.
- Proved: under a new length or beat, the time that has passed counts, an overdue spin starts by the
  next tick, and one that's turning finishes. Lengths don't change the yard's speed.
- Only tested: that the page never skips or spins early unless you ask, that an overdue spin doesn't
  even wait for the next tick, and the times on the cards and in the countdown.

**Gutters drip only with water they've collected.**

- Proved: each gutter collects just the rain and the snow that melted, so a thaw gives it no more
  than the snow held. Each drop is still in it, has dripped or has overflowed, and only what doesn't
  fit overflows. Each gets its turn to drip at every tick, and with no more water coming, it drips
  dry. A spin or a skip leaves the whole yard as it was.
- Proved: each report for the synthesizer has the gutters' true counts of drips. It starts a drip's
  sound when a count has risen, at most once for each drip, and never for drips from before it
  began. The compiler checks that nothing else in the page asks for those sounds.
- Only tested: that each report reaches the synthesizer, that a sound once started is played once,
  that the right drips are drawn, and that no drip or lightning from a time away is shown later.

**The forecast gives the true long-run shares of the time for the wheels and lengths, allowing for
weather that can't be reached.**

- Proved: the page finds exactly the weather that can be reached from the current one, and any other
  has a share of zero.
- Proved: it finds every trap, once each, and nothing else. A trap is a weather, or a round of two
  to four, that the wheels can never leave. If it finds none, every weather leads to every other.
- Checked on every call: each share of the time fits the wheels and the lengths. It's proved that
  only a true long-run share passes that check, however many traps the wheels could end in.
  rules/long_time.stet says what a true share of the time is.
- Checked on every call: each weather's share of the spells fits the wheels and the current weather.
  Those shares give the chance of ending in each trap, whatever the lengths. It's proved that only
  the true ones pass, as rules/long_run.stet defines them.
- Proved: a stay is a spell's time divided by the chance that its wheel leads out, and times an hour
  are the weather's share of an hour divided by that. Each is rounded just once, with halves up. A
  weather has neither figure if it fills its own wheel.
- Only tested: that the checks pass, that the shares match a slow model, that the shares, times an
  hour and stays match a simulated day, and that with every length 1 the shares of the time are
  those of the spells. So are the figures and words that the page shows.

**Birds return after a quiet spell.** It's proved that a storm clears them off, and that after wind
or rain none returns until there have been twelve seconds on end of sun or snow. It's also proved
that at least one is there after those twelve seconds, and all five after 28. It's only tested that
just those birds are drawn and heard.

**Snow muffles the scene.** This is only tested, like the rest of the sound, by measuring what the
synthesizer makes.

**The sound follows the page.** This is only tested, by measuring what the built page sends to
Chromium's audio output. Listen starts the sound, and it follows the volume and the weather, even in
a hidden tab. Mute stops it. However it stops and however soon it comes back, it's that of the
present weather, with no old drips or thunder and no second synthesizer. If the browser stops and
restarts it before telling the page of either, the old sound plays until the page is told. Nobody
has yet judged the mix by ear.

**The button says whether there's sound, and only Listen ends a Mute.**

- Proved of the table in state/playback.stet, which the button and the synthesizer both go by:
  nothing that the browser does can undo a Mute. Otherwise it plays just when the browser runs the
  audio. The button says Mute while it plays, and Listen once the browser has stopped it or refused.
- Only tested, by listening in Chromium: that the page tells that table what happens, within two
  seconds, and obeys it, and that one press brings sound from one synthesizer, even if the audio was
  closed. A script plays the browser's part, and no real call has been tried.

**A failed Listen never stops a later one from working.** This is only tested, in Chromium, with a
browser that refuses and a server that drops requests or answers them wrongly.

## Choices where the brief is silent

- If the wheels could end in more than one trap, no single set of shares is sure to come true. Each
  ending then has its own shares of the time and times an hour. The forecast averages them by the
  endings' chances, which lengths never change, and says so.
- Shares are exact fractions, each shown to the nearest tenth, so the figures may total from 99.8
  to 100.2. They assume that you leave the wheels to spin by themselves.
- When a stroke ends, each weather's paint is gathered into one wedge, in a fixed order.
- A slider leaves other wedges of zero at zero, unless all four are, when they grow evenly.
- A slide of a wedge or a length lasts until you let go of the slider or move the focus on. It's one
  step for Undo, and going back within it brings back any wedges that it squeezed out.
- A tap moves a slider when the finger lifts. One that stops the page as it coasts is part of the
  scroll, and moves nothing.
- If other tabs change the climate and then change it back, that leaves no step for Undo here.
- A length takes effect as its slider moves, so sliding it down past the time that has gone starts
  the spin, even if you then slide it back.
- A link has its lengths before its wheels, as in `?wheels=9_2_15_1_6-40.18.30.5.7-…`, unless
  they're all 1. A link with a bad length is refused whole, and a saved climate with one can't be
  read.
- Time goes by in fifths of a second, so a skip or a spin that comes between two ticks is counted
  from the earlier one.
- If the present weather fills its own wheel, Spin now has no other wedge to stop on, and a wedge of
  zero is never chosen. So the wheel spins, and brings a full spell of the same weather.
- If you change the wheel while Spin now is turning it, the spin goes by the wheel as it is when it
  stops. It passes over the present weather's new wedge, and the others have their new odds. So the
  picture may jump as you change that wedge.
- Skipping to a weather isn't a spin, so it ignores the odds, and can get you out of a trap. The
  present weather's button says Now, and isn't a skip, so it doesn't start the spell again.
- If the page stalls for over two seconds while it's in view, that counts as time away.
- The browser gets a second and a half to start the audio, and no answer counts as a refusal. After
  an interruption the button says Listen meanwhile. On a first Listen, or after your own Mute, it
  says Mute at once, and goes back if it's refused.
- The page waits for the sound to load for as long as the browser does, and says Mute meanwhile.
- A Listen that was refused still ends your Mute, so the sound comes if the browser starts it later.
- Each visit starts on a dry, sunny morning with three birds.

## The code

In site/src, rules/ has the wheels, the forecast and the yard, and audio/ has the synthesizer.
Neither knows about the page. state/ has the page's vars, scene/ draws the cottage, and views/ has
the controls. The scripts in test/ are JavaScript, since a page test can't hear the audio thread,
its timers are never held back, and its page never coasts.

It uses Stet's look, icons, toasts, tooltips, dialog, shortcuts and extra/undo. It leaves out
extra/data_table, since the forecast is a chart of five bars with nothing to sort or filter, and
extra/gestures, which pans and zooms, where a stroke needs an angle round a hub.
