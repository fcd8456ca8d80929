# An Engine Going By

Invent an engine, shut your eyes, and hear it race past. The page has no recorded sound. Each firing is a pulse that echoes through your pipes, and the pitch falls because sound takes time to reach you. Choose **Steady** to hear that fall alone.

    stet run --watch    # serves it at http://127.0.0.1:8080, with Node 22.15 or later
    stet release        # writes the site to site/dist

It's written in Stet, whose pages are experimental. It has been tried only in Chromium.

## Using it

- Pick one of the ten classics, or **Surprise me**, and press **Drive past**.
- Beside it, choose the run. Each lasts 13 seconds, and passes you at 8 s.
  - **Flat out** pulls away from a start line, and goes up through the gears.
  - **Steady** holds one speed, from 20 to 350 km/h, in one gear. The car was moving before the recording began, so it's heard from the start.
  - **Braking** is Steady until 8 s, and then loses 25 km/h each second. The driver changes down once the lower gear would be at 90% of the shift speed or less. A change takes 0.12 s, with a blip, and begins at least half a second after the last. A car that has stopped idles in the gear that it had got to.
- Auto is the lowest gear that keeps the engine under its shift speed, or else top gear. A lower gear gives way to Auto's, one that the engine lacks to top gear, and too high a speed to top gear's top speed. The page then says what's used and why, and your settings stay. Where the wheels would turn the engine below idle, it idles.
- The run, its speed and gear, and your distance from the road outlast a reload, and are the same in every tab. They aren't part of the engine, so choosing one, Undo and Redo leave them alone. A stored setting that's missing, or whose name is damaged, alone goes back to its default. After any other damage, all four do.
- Change the engine, the run, its settings or your distance during a drive, and the car keeps going. The pictures and readings follow at once. The old sound plays on until the new recording is ready, and then blends into it over half a second, at the same moment of the drive.
  - Halfway through, each is at 71% of its own strength. The safe level comes before that, so a loud blend, as when the car passes, sags just enough to stay within it.
  - If the two are the same for that half second, there's nothing to blend, and the sound doesn't swell. Two that are only alike can swell or partly cancel, as when you go from Steady to Braking or move a few meters.
  - A change during a blend starts another, from whatever is being heard, so you end up with your latest choice. If the drive ends first, it just ends.
  - Starting, carrying on after a pause and moving along the tape play only your latest choice, with no blend, and the car waits for its recording. So does a change while the audio has yet to start. A new name doesn't touch the sound.
- Going to another tab pauses a drive, and switches the live engine off.
- Whatever you stop fades out, in about a twentieth of a second. One sound plays at a time, so the next waits for that.
- The tape's summary says how far the pitch that you hear, revs included, falls or rises from 7 s to 9 s. Its pitch lines are scaled to the run, in semitones from the pitch that the driver hears at 8 s. Each gear change's number is the gear entered, and moves aside only as far as it must to clear its neighbors and the tape's end.
- In the workshop, drag cylinders round the dial, stretch the pipes and set the gears. **Run it live** to hear each change as you make it, with the car standing, whatever the run. That needs https, or your own machine.
  - The live engine is loaded at the first press. If that fails, a notice says so, and the next press tries again.
- A finger sets a slider by a tap or a sideways drag. One that scrolls the page, or stops it scrolling, sets nothing. The dial doesn't scroll, so a cylinder can be dragged any way.
- The bar with **Drive past** stays on the screen as you scroll, but never over more than a third of it, notices aside. On a short screen it leaves out the engine's story, and if that's not enough, it scrolls away with the page.
- Cylinders that share an angle fire together and have no order. They're listed by number, and dragging one past another never nudges their angles. The drawing joins them, as in 1+2-3+4, and marks their beat ×2.
- If the browser's audio stands still for three seconds, in a drive or live, a notice says that the sound is waiting. So it does if the live engine, or the script that makes a drive's recording, has been loading for that long. Time spent making a recording doesn't count. The car waits too, and never drives in silence. The notice goes when the sound runs, or when you stop it.
- **Save recording** gives 13 seconds of stereo WAV. Except for Flat out, its name adds the run and the speed used. **Save drawing** gives the firing rhythm as an SVG.
- The browser remembers the engine that you're working on. **Keep it** puts it in your garage. Undo takes back a change or a choice, until you reload or make a change in another tab.
  - If the workshop's engine is damaged in storage, it gives way to Rolling Thunder without a notice.
- When you choose another engine, yours goes to the row **Not kept**, unless it's an unchanged classic, an unchanged surprise or in the garage. If the row can't be saved, the choice goes ahead, and a notice says that only Undo has the old engine.
  - The row holds the latest five, newest first, and outlasts a reload. One that's already there moves to the front. Undo and Redo never change it.
  - Pressing one puts it in the workshop and leaves it in the row. So if you press the oldest just as a sixth arrives, the next oldest makes room.
  - Work that you've undone, and the oldest in the row, can go without a notice.
  - An engine leaves the row once the garage has been saved with it.
- **Copy link** shares an engine, with the run, its settings and your distance. Opening a link first moves your own engine to the garage, unless it's an unchanged classic. If it can't be saved there, the link isn't opened.
  - A link with a setting out of range is refused whole, and one that isn't opened changes no setting.
  - A link from before there were runs brings all four defaults: Flat out, 120 km/h, Auto and 10 m.
- If a stored engine is damaged, the garage or Not kept shows the others, and says how many couldn't be read, or that none of its text could. What can't be read stays in the browser's storage, whatever you keep or scrap. Where the damage hides how many engines there were, a stretch of it counts as one.

Flat out, the gears decide how fast the car passes. The slowest goes by at 15 km/h, and its pitch falls by less than half a semitone.

The listener always stands where the car will be after eight seconds, and also hears a weaker echo from a wall 14 m across the road, with its own travel delay. The sound is a sketch of the physics. It fades with distance more gently than real sound does, and every recording is brought to the same peak, so a muffler makes a recording duller but not quieter.

## The rules that it keeps

What's proved holds for every engine and setting. One gap is common to all these rules: it's only tested that the page gives them the engine, run and settings that you chose, and that it shows and saves what they work out.

**Each cylinder fires exactly once per engine cycle.**
- Proved: in each cycle, the crank fires each cylinder once, at its angle, and that cylinder's header is given one pulse on that very sample (crank.stet, voice.stet). This holds at any engine speed, and even if the engine is rebuilt while it runs, since new angles wait for the next cycle (bench.stet).
- Only tested: that each pulse is strong enough to hear, and comes out of the pipes just once. Tests count the pulses that come out of every header, from 650 to 18,000 rpm, and out of a pipe whose length is being changed.

**The driver shifts up only at the chosen engine speed, and while a higher gear remains.**
- Proved, of every step of every run, since only Flat out ever shifts up (driver.stet, trip.stet). It's also proved that the driver does shift then in Flat out, except in the 0.12 s that the last shift takes, and never over-revs the engine or skips a gear. A higher gear always has a smaller ratio (gearbox.stet).
- Only tested: that the car gathers enough speed to need a shift, and that its wheels then match its engine.

**Whatever you choose, the engine stays between idle and its shift speed, and the car never goes backward.**
- Proved, of all three runs (trip.stet): the engine speed at every instant, even before the recording begins, and the car's speed and position at every step of 0.01 s.
- Only tested: what the idle speed is, the live engine's speed, and the car's position between steps and before the recording.

**In Steady the engine's speed never changes, so the pitch falls only by the travel delay.**
- Proved: the engine speed is the same at every instant (trip.stet), and the road speed, gear and throttle at every step. The gear and the speed that are used are those given under "Using it", and the engine speed is the wheels' to the nearest rpm, or idle (cruise.stet).
- Only tested: the recorded pitch, and that the sound is there from the start.

**Braking changes down just when it should.**
- Proved (cruise.stet): it's Steady until 8 s, and then loses 25 km/h each second. From then on, it changes down by one gear as soon as "Using it" says, and at no other time. While it brakes, the throttle is open only in the 0.12 s of a change. A car that has stopped idles, and changes no more.
- Only tested: how the revs rise in a blip, and how far the car goes. Tests compare any gearbox's run with a plain model.

**Every Flat out recording is as it was before there were other runs.**
- Only tested: each classic's WAV is compared with a fingerprint that was taken then (recording.tests).

**No pipe setting can take the sound beyond a fixed level,** which is half of full scale.
- Proved: no sample passes that level in a recording (level.stet), in a recording or a blend as it's handed to the browser (app.stet), or in the live engine (bench.stet). The WAV holds just the recording's samples (wav.stet), and a pipe's echoes stay in range without being clipped (pipe.stet). The compiler lets only speaker.stet use Web Audio. It wouldn't stop an `<audio>` tag, and the page has none.
- Only tested: that the browser is told to play one sound at a time, and no louder than it was made. So are the WAV's header, and that there's any sound at all.
- How loud that level is in your ears depends on your volume control.

**Scrolling never changes your engine, your settings or what's playing.**
- Only tested: a finger scrolls from every slider on the page, and nothing changes, even while it's down.

**No stop that you ask for cuts the sound dead.**
- Checked on every call: a sound is plugged in only once the last has been unplugged (speaker.stet).
- Only tested: that each way to stop a drive, a blend or the live engine takes at least 5 ms and under 0.2 s, and that the next sound follows it.

**A failure to load never stops a later try from working, and you're told why it's silent.**
- Only tested: with a server that drops the connection, answers with an error or hangs, whether or not you're still waiting by then. A page without https is only imitated.
- If the recordings' script fails to load, the page makes them itself, and the picture stands still meanwhile. If a request for it hangs, Chromium can hold the next one back for 20 s.

**The recording follows the driver.**
- Proved: each sample of the sound at the car is made at the driver's engine speed and throttle for that instant (recording.stet).
- Only tested: the pitch that comes of it, through every gear change, and the travel delay, the wall's echo and the falling pitch, against figures worked out by hand. So is the live engine's following its pedal. Between two of the driver's steps, the engine speed is proved to lie between theirs, but its exact value and the throttle are only tested.

**The car goes from left to right.**
- Proved: the left channel is handed only the recording's left samples, and the right only its right (speaker.stet).
- Only tested: that the left is the louder as the car comes, that a blend keeps the two apart, and that both reach the speakers.

**The sound keeps time with the picture.**
- Proved: given how far the sound has got, the next frame's time is within 0.05 s of it, or else stands still until the sound catches up (pacing.stet).
- Only tested: working out how far the sound has got, starting it at the right place, that the car waits for speakers that are slow to wake, and the notice.

**A change during a drive never stops the car or leaves a gap, and you end up hearing just what Save recording gives.**
- Proved, of the mixing alone: a blend of two sounds is the first until it begins, and the second from half a second later, sample for sample (blend.stet).
- Only tested: that a change brings a blend, from what you were hearing to your latest choice, at the right moment of the drive and with no gap or click. So is the car's keeping going, and the half second itself: its 71%, and that a loud one sags and isn't clipped.
- The new sound usually begins to come in under a second after a change. A slow or busy device takes longer. The scripts don't check that speed, since they hold the audio if a recording is late.
- Only tested: with the processor slowed four times, the picture never stands still for 0.2 s while the new sound is made and blended in. It can at the press itself.

**When you choose another engine, the one that you worked on is in the garage or Not kept, or you're told that it isn't.**
- Proved: before a choice replaces your engine, the page has found it in the browser's storage, or has shown a notice. An unchanged classic or surprise needs neither (garage.stet). The compiler lets only a choice, a link and the workshop's edits load an engine (app.stet).
- Only tested: telling which engines are unchanged, what the notice says, which five the row holds, what a link does, and how the run's settings are stored.
- The rule doesn't cover Undo and Redo, or an engine that later drops off the end of Not kept. Neither brings a notice.

**One unreadable engine never hides or destroys another.**
- Proved, of a list of engines once it's been read: keeping one drops nothing else, readable or not, and scrapping one drops only that one. Making room in Not kept never drops what can't be read (row.stet).
- Only tested: reading that list from storage, even from damaged text, and writing all of it back. Tests damage each character of an engine in turn, and cut a list short at every length.

The rest isn't proved. Page tests work the controls and read back the figures and drawings. They can't hear, so scripts measure what the built page sends to Chromium's speakers, on the real clock. The sound has been checked by measurement, and not yet by ear.

| Script | What it checks |
|-|-|
| test/drive.mjs | A whole drive is the saved WAV, sample for sample, from left to right and within the safe level. |
| test/timing.mjs | The sound and the picture agree after a slow start, a pause, a move along the tape, a stall, and a change of engine or of run. |
| test/blend.mjs | After a change of engine or gear, a drag, or two changes in a row, every sample is a recording or a blend, and the firing rates are right. |
| test/latest.mjs | The latest choice is heard after a pause, a move, the end, a change during a blend, and on a slow device. A blend as the car passes is within the safe level, and a new name changes nothing. |
| test/frames.mjs | On a slowed processor, the picture keeps moving through each kind of change, and the sound has no gap. |
| test/scrolling.mjs | A swipe on the tape or the pedal leaves the sound alone. A finger that stops a fling, or joins a scroll, sets nothing. |
| test/speaker.mjs | The live engine has the right note and a safe level, and only one sound plays at a time. |
| test/stops.mjs | Every way to stop every sound fades it out, with silence before the next. |
| test/loading.mjs | The right notice comes when the live engine fails to load, hangs or lacks https. |
| test/retries.mjs | A try works once the server answers, however the earlier ones ended. |
| test/waiting.mjs | The notice comes and goes when the real audio is held up, at the start or later, in a drive or live. |

To check all of this, run:

    stet prove --thorough
    stet test --thorough --scripts

## Finding your way

All of these are in site/src.

| For | Read |
|-|-|
| What an engine is | engine, gearbox, classics, link |
| Its voice | crank, pipe, filters, voice, level, bench, traces |
| The trip past the listener | plan, driver, cruise, trip, recording, blend, wav |
| The page's state | workshop, garage, row, player, pacing, speaker |
| What's drawn | app, views/, plot, words |

The page uses Stet's look, icons, tabs, toasts, tooltips, shortcuts, sortable and undo. It leaves out data_table, since the lists of cylinders and gears are short forms, with nothing to sort or filter. Its sliders are the browser's own, with a finger's first touch held back. widgets/range_slider is for two thumbs. The notices of waiting audio and unreadable engines aren't toasts, since each has to last as long as its cause.
