# The Forecaster's Wheels

Background sound for reading, made by weather whose odds you paint. Sun, wind, drizzle, storm and
snow each have a wheel, and the current weather's wheel spins to pick the next. The yard remembers:
gutters drip after rain and in a thaw, wet ground splashes and holds its leaves down, snow muffles
everything, and five birds, each with its own song, come back one by one after a quiet spell. Every
sound is synthesized in the page.

It's written in Stet, whose pages are experimental. It has only been tried in Chromium.

    stet run --watch    # serves the page, and needs Node 22.15 or later
    stet prove
    stet test           # some tests need Chromium
    stet release        # writes site/dist, which has to be served over https to make sound

## Using it

- Press **Listen**. The weather goes on while you read in another tab, and **Just the view** puts
  the wheels away.
- To resize wedges, drag a wheel's pegs, or choose a paint pot and sweep round a wheel, or use the
  sliders, which also take the arrow keys. Escape takes back a stroke, and Ctrl+Z or ⌘Z undoes one.
- **Spin now** spins early. The button at the top of a wheel skips to that weather.
- The forecast gives each weather's long-run share, and warns of any weather, or round of weathers,
  that the wheels can never leave. Try the climate "Two fates".
- Your wheels, pace and volume are saved in the browser, and **Copy a link** shares the wheels.

## The rules that it keeps

**Each wheel's wedges total exactly one hundred.** This is proved of every wheel, however it was
made. Saved or linked wheels that don't add up are refused. Which slots a stroke paints is only
tested, as is a slider's keeping the other wedges in proportion.

**A wedge of zero is never chosen.** It's proved that a spin brings only weather that the current
wheel has a wedge for when it stops, and that each wedge covers as many of the hundred slots as its
size. That the drawn wheel stops on the same wedge is only tested.

**Gutters drip only with water they've collected.** It's proved that each drop a gutter collects is
still in it, has dripped or has overflowed, and that gutters collect only in rain or while snow is
melting. It's also proved that the synthesizer, told of some drips, starts no more sounds for them
than there were drips. That it's told the right number, that the right drips are drawn, and that
gutters do empty are only tested.

**The forecast is calculated from the wheels, allowing for weather that can't be reached.**

- Proved: the page finds exactly the weather that can be reached from the current one, and any other
  has a share of zero. Whatever it finds to warn about really can't be left, and it always finds a
  weather that fills its own wheel.
- Checked on every call: one more spin would leave the shares exactly as they are.
- Only tested: that this check passes, that the shares match a slow model and a simulated day, that
  no trap of several weathers is missed, and the figures and words that the page shows.

**Birds return after a quiet spell.** It's proved that a storm clears them off, and that after wind
or rain none returns until there have been twelve seconds on end of sun or snow. That they do then
return is only tested.

**Snow muffles the scene.** This is only tested, like the rest of the sound, by measuring what the
synthesizer makes. No test covers its way from there to the speakers. That was checked once, from a
spectrogram of the built page, and nobody has yet judged the mix by ear.

## Choices where the brief is silent

- If the wheels could end in more than one trap, no single set of shares is sure to come true. The
  forecast then averages the endings by their chances, and says so.
- Shares are exact fractions, each shown to the nearest tenth, so the figures may total 99.9 or
  100.1. They assume that you leave the wheels to spin by themselves.
- When a stroke ends, each weather's paint is gathered into one wedge, in a fixed order.
- A slider leaves other wedges of zero at zero, unless all four are, when they grow evenly.
- Skipping to a weather isn't a spin, so it ignores the odds, and can get you out of a trap.
- Each visit starts on a dry, sunny morning with three birds.

## The code

In site/src, rules/ has the wheels, the forecast and the yard, and audio/ has the synthesizer.
Neither knows about the page. state/ has the page's vars, scene/ draws the cottage, and views/ has
the controls.

It uses Stet's look, icons, toasts, tooltips, dialog, shortcuts and extra/undo. It leaves out
extra/data_table, since the forecast is a chart of five bars with nothing to sort or filter, and
extra/gestures, which pans and zooms, where a stroke needs an angle round a hub.
