# An Engine Going By

Invent an engine, shut your eyes, and hear it race past. The page has no recorded sound. Each firing is a pulse that echoes through your pipes, and the pitch falls only because sound takes time to reach you.

    stet run --watch    # serves it at http://127.0.0.1:8080, with Node 22.15 or later
    stet release        # writes the site to site/dist

It's written in Stet, whose pages are experimental. It has been tried only in Chromium.

## Using it

- Pick one of the ten classics, or **Surprise me**, and press **Drive past**.
- In the workshop, drag cylinders round the dial, stretch the pipes and set the gears. **Run it live** to hear each change as you make it. That needs https, or your own machine.
- **Save recording** gives 13 seconds of stereo WAV, and **Save drawing** gives the firing rhythm as an SVG.
- The browser remembers the engine that you're working on. Choosing another, or opening a link, replaces it, and Undo brings it back until you reload. **Keep it** puts it in your garage, and **Copy link** shares it.

The listener always stands where the car will be after eight seconds. The sound is a sketch of the physics. It fades with distance more gently than real sound does, and every recording is brought to the same peak, so a muffler makes a recording duller but not quieter.

## The rules that it keeps

**Each cylinder fires exactly once per engine cycle.** This is proved of the crank (crank.stet), at any engine speed, and even if the engine is rebuilt while it runs, since new angles wait for the next cycle. That each firing then becomes one pulse in the right pipe at the right time is only tested.

**The driver shifts up only at the chosen engine speed, and while a higher gear remains.** This is proved of every step of every run (driver.stet). It's also proved that the driver does shift then, unless the last shift is still under way, and never over-revs the engine or skips a gear. That the car gathers enough speed to need a shift is only tested.

**No pipe setting can take the sound beyond a fixed level,** which is half of full scale. A recording is made of a type that can't hold a louder sample, and the limiter is proved to give such a sample for any number at all (level.stet). The same limit is proved of every sample of the live engine (bench.stet). A pipe's echoes are proved to stay in range without being clipped (pipe.stet). It's only tested that the sound isn't silence, that the WAV holds the recording's samples, and that just one sound plays at a time. How loud that level is in your ears depends on your volume control.

It's proved, too, that a higher gear always has a smaller ratio (gearbox.stet).

The rest isn't proved. Tests compare the travel delay and the falling pitch with figures worked out by hand, in the samples themselves. Page tests work the controls and read back the figures and drawings, and test/speaker.mjs measures what the built page sends to Chromium's speakers. The sound has been checked by measurement, and not yet by ear.

    stet prove --thorough
    stet test --thorough --scripts

## Finding your way

All of these are in site/src.

| For | Read |
|-|-|
| What an engine is | engine, gearbox, classics, link |
| Its voice | crank, pipe, filters, voice, level, bench, traces |
| The trip past the listener | driver, trip, recording, wav |
| The page's state | workshop, garage, player, speaker |
| What's drawn | app, views/, plot, words |

The page uses Stet's look, icons, tabs, toasts, tooltips, shortcuts, sortable and undo. It leaves out data_table, since the lists of cylinders and gears are short forms, with nothing to sort or filter.
