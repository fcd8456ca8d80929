# An Engine Going By

This page lets you invent an engine and hear it race past. You choose its cylinders, the angles at which they fire, its pipes and its gears. Nothing is recorded beforehand. Each firing is a pulse that echoes through your pipes, and the pitch falls because sound takes time to reach you. You can save the sound, and a drawing of the firing rhythm.

Nobody has listened to it yet, so the sound has been checked only by measurement. It has been tried only in Chromium, and touch was only emulated. It's written in Stet, whose pages are experimental.

## Starting it

With Stet and Node 22.15 or later, run this in the project's folder, and open http://127.0.0.1:8080.

    stet run --watch

To put it on a site of your own, run `stet release`, and serve what it writes to site/dist.

## Your first engine

You begin from one of the ten classics, or from **Surprise me**, and change it in the workshop. This example makes a triple with a limp.

1. Press **V-twin**, and go down to the workshop. Change its name to Limping Three.
2. Press **+** to add a cylinder. Type 450 as the angle of cylinder 3, and press Enter, or drag it there round the dial. The drawing now shows gaps of 315, 135 and 270 degrees.
3. Open **Pipes**, and stretch the right tailpipe to 200 cm. If you press **Run it live**, you hear each change as you make it. The gears are in the next tab.
4. Choose **Steady**, so that you hear the falling pitch with no gear changes. The dashboard reads 4,600 rpm, gear 4 of 5 and 120 km/h.
5. Press **Drive past**. The car comes from your left, and its pitch falls by 3.2 semitones as it goes by.
6. Press **Save recording** to get limping-three-steady-120.wav, and **Save drawing** to get limping-three.svg.
7. Press **Keep it** to put the engine in your garage, which is kept in this browser.

## What's proved, in short

Stet proves these for every engine and setting:

- Each cylinder fires exactly once per engine cycle.
- The driver shifts up only at the chosen engine speed, and while a higher gear remains.
- No pipe setting can take the sound beyond a fixed safe level. How loud that is in your ears depends on your volume control.

Parts of the rules below are proved too, and each section says which. Everything else is only tested, including the pitch, the travel delay and what reaches the speakers. So is the page's giving the proved code the engine, run and settings that you chose, and its showing and saving what that works out.

## The exact rules

### The engine and its sound

- Cylinders that share an angle fire together and have no order. They're listed by number, and dragging one past another never nudges their angles. The drawing joins them, as in 1+2-3+4, and marks their beat ×2.
- The safe level is half of full scale.
- The listener stands where the car will be at 8 s, and also hears a weaker echo, with its own travel delay, from a wall 14 m across the road.
- The sound is a sketch of the physics. It fades with distance more gently than real sound does. Every recording is brought to the same peak, so a muffler makes it duller but not quieter.
- A saved recording is a stereo WAV of the whole run. Except for Flat out, its name adds the run and the speed used.

**Proved:**
- The crank fires each cylinder at its angle, and that cylinder's header is given one pulse on that very sample (crank.stet, voice.stet). This holds even if the engine is rebuilt while it runs, since new angles wait for the next cycle (bench.stet).
- The safe level holds in a recording (level.stet), in a recording or a blend as it's handed to the browser (app.stet), and in the live engine (bench.stet). A pipe's echoes stay in range without being clipped (pipe.stet). The compiler lets only speaker.stet use Web Audio. It wouldn't stop an `<audio>` tag, and the page has none.
- Each sample at the car is made at the driver's engine speed and throttle for that instant (recording.stet). The WAV holds just the recording's samples (wav.stet), and each channel is handed only its own side's (speaker.stet).

**Only tested:** that each pulse is strong enough to hear and leaves the pipes just once, that the browser plays no louder than the sound was made, that the car is heard going from left to right, the echo, and the WAV's header. Tests also keep a fingerprint of each classic's recording (recording.tests).

### The runs

Each run lasts 13 seconds. In all three, the engine stays between idle and its shift speed, and the car never goes backward.

- **Flat out** pulls away from a start line, and is the only run that shifts up. It takes one gear at a time, and never puts off a shift that's due, except for the 0.12 s that the last one takes. The gears decide how fast it passes. The slowest goes by at 15 km/h, and its pitch falls by less than half a semitone.
- **Steady** holds one speed, from 20 to 350 km/h, in one gear and at one engine speed, so the pitch falls only by the travel delay. The car was moving before the recording began, so it's heard from the start.
- **Braking** is Steady until 8 s, and then loses 25 km/h each second. The driver changes down by one gear just when the lower gear would be at 90% of the shift speed or less, and half a second has passed since the last change began. A change takes 0.12 s, and the throttle is shut but for its blip. A car that has stopped idles in the gear that it had got to.
- In Steady and Braking, Auto is the lowest gear that keeps the engine under its shift speed, or else top gear. A lower gear gives way to Auto's, one that the engine lacks to top gear, and too high a speed to top gear's top speed. The page then says what's used and why, and your settings stay. Outside a gear change, the engine turns at the wheels' speed to the nearest rpm, or idles if that would be below idle.

**Proved:** the engine's limits and Steady's engine speed at every instant, even before the recording (trip.stet). The gear changes, the gear and speed that are used, the road speed in Steady and Braking, and never going backward are proved at every step of 0.01 s (driver.stet, cruise.stet, trip.stet). So are Steady's fixed throttle and Braking's blips. Between two steps, the engine speed lies between theirs (car.stet). A higher gear always has a smaller ratio (gearbox.stet).

**Only tested:** what the idle speed is, that Flat out gathers enough speed to shift and its wheels then match its engine, how the revs rise in a blip, how far the car goes, and the exact values between steps and before the recording.

### Playing

- One sound plays at a time. Whatever you stop fades out in about a twentieth of a second, and the next sound waits for that.
- **Run it live** has the car standing, whatever the run, and takes the tape back to its start. It needs https, or your own machine. The pedal stays where you put it until a reload.
- Moving along the tape switches the live engine off. So does going to another tab, which also pauses a drive.
- The picture keeps within 0.05 s of the sound, or stands still until the sound catches up. The car never drives in silence.
- Starting, carrying on after a pause and moving along the tape play only your latest choice, and the car waits for its recording. So does a change while the audio has yet to start.
- The tape's summary says how far the pitch that you hear, revs included, falls or rises from 7 s to 9 s. Its pitch lines are scaled to the run, in semitones from the pitch that the driver hears at 8 s. Each gear change's number is the gear entered, and moves aside only as far as it must to clear its neighbors and the tape's end.

**Proved:** the picture's time, given how far the sound has got (pacing.stet). Working that out is only tested, as are the fades and the live engine's speed. That one sound is unplugged before the next is plugged in is checked on every call (speaker.stet).

### Changes during a drive

- If you change the engine, the run, its settings or your distance, the car keeps going, and the pictures and readings follow at once. A new name doesn't touch the sound.
- The old sound plays on until the new recording is ready, which usually takes under a second. It then blends into that over half a second, at the same moment of the drive and with no gap or click.
- Halfway through, each is at 71% of its own strength. The safe level comes first, so a loud blend, as when the car passes, sags just enough to stay within it.
- Two sounds that are the same for that half second don't swell. Two that are only alike can swell or partly cancel, as when you go from Steady to Braking or move a few meters.
- A change during a blend starts another, from whatever is being heard, so you end up hearing just what Save recording gives. If the drive ends first, it just ends.
- With the processor slowed four times, the picture never stands still for 0.2 s while this goes on, though it can at the press itself.

**Proved:** a blend is the first sound until it begins, and the second from half a second later, sample for sample (blend.stet). The half second that's copied for the browser is what `blend` returned, whether the page or a worker mixed it (speaker.stet). Of that chain, only the worker's handing back its result is left to a test.

**Only tested:** which sounds are blended and when, the half second's own levels, and that the two ears stay apart in it. No script checks how soon a recording is ready.

### When the sound can't come

- If the audio stands still for three seconds, a notice says that the sound is waiting. So it does if the live engine, or the script that makes a drive's recording, has been loading for that long. Time spent making a recording doesn't count. The notice goes when the sound runs, or when you stop it.
- The live engine is loaded at the first press. If that fails, or the browser has no Web Audio, a notice says why.
- A failure to load never stops a later try from working, though Chromium can hold a request back for 20 s after one has hung.
- If the recordings' script fails to load, the page makes them itself, and the picture stands still meanwhile.

All of this is only tested, and a page without https or Web Audio is only imitated.

### Keeping and sharing

- The browser remembers the engine that you're working on. Undo takes back a change or a choice, until you reload or make a change in another tab.
- The run, its speed and gear, and your distance from the road outlast a reload too, and are the same in every tab. They aren't part of the engine, so choosing one, Undo and Redo leave them alone. The defaults are Flat out, 120 km/h, Auto and 10 m.
- When you choose another engine, yours goes to the row **Not kept**, unless it's an unchanged classic, an unchanged surprise or in the garage. If the row can't be saved, the choice goes ahead, and a notice says that only Undo has the old engine.
  - The row holds the latest five, newest first, and outlasts a reload. One that's already there moves to the front. Undo and Redo never change it.
  - Pressing one puts it in the workshop and leaves it in the row. So if you press the oldest just as a sixth arrives, the next oldest makes room.
  - An engine leaves the row once the garage has been saved with it.
  - Work that you've undone, and the oldest in the row, can go without a notice.
- **Copy link** shares an engine with the run, its settings and your distance, and says whether the browser copied it. A link with no settings brings the defaults.
  - Opening a link first moves your own engine to the garage, unless it's an unchanged classic. Even an unchanged surprise goes there, since Undo's steps don't outlast the next link. If it can't be saved, the link isn't opened.
  - A link with a setting out of range is refused whole, and one that isn't opened changes no setting.
- Damage in the browser's storage costs as little as it can.
  - The garage and Not kept show the engines that they can read, and say how many they couldn't, or that none of the text could be read. Where the damage hides how many there were, a stretch of it counts as one. What can't be read stays in storage, whatever you keep or scrap.
  - A damaged engine in the workshop gives way to Rolling Thunder without a notice.
  - A setting that's missing, or whose name is damaged, alone goes back to its default. After any other damage, all four do.

**Proved:** before a choice replaces an engine that you've worked on, the page has found it in storage or has shown a notice (garage.stet). The compiler lets only a choice, a link and the workshop's edits load an engine (app.stet). Once a row has been read, keeping an engine drops nothing else, scrapping one drops only that one, and making room never drops what can't be read (row.stet).

**Only tested:** telling which engines are unchanged, what the notices say, which five the row holds, links, the stored settings, and reading a row from storage and writing it back.

### On a small screen

- Scrolling never changes your engine, your settings or what's playing. A finger sets a slider by a tap or a sideways drag, and one that scrolls the page, or stops it scrolling, sets nothing. The dial doesn't scroll, so a cylinder can be dragged any way.
- The bar with **Drive past** stays on the screen as you scroll, but never over more than a third of it, notices aside. On a short screen it leaves out the engine's story, and if that's not enough, it scrolls away with the page.

Both are only tested.

## Checking it

    stet prove --thorough
    stet test --thorough --scripts

Page tests work the controls, and read back the figures and drawings. They can't hear, so the scripts measure what the built page sends to Chromium's speakers, on the real clock. The scripts' shared helpers are in test/support.

| Script | What it checks |
|-|-|
| test/drive.mjs | A whole drive is the saved WAV, sample for sample, from left to right and within the safe level. |
| test/timing.mjs | The sound and the picture agree after a slow start, a pause, a move along the tape, a stall or a change. |
| test/blend.mjs | After each kind of change, every sample is a recording or a blend, and the firing rates are right. |
| test/latest.mjs | The latest choice is heard, however awkward its moment, and a loud blend is within the safe level. |
| test/frames.mjs | On a slowed processor, the picture keeps moving through each kind of change. |
| test/live.mjs | The live engine has the right note and a safe level, and only one sound is plugged in at a time. |
| test/stops.mjs | Every way to stop every sound takes at least 5 ms and under 0.2 s, and the next sound follows it. |
| test/waiting.mjs | The notice comes and goes when the real audio is held up. |
| test/loading.mjs | The right notice comes when the live engine fails to load, hangs or lacks https. |
| test/retries.mjs | A try works once the server answers, however the earlier ones ended. |
| test/lacking.mjs | Recordings are the same without Web Audio or their script, and a refused clipboard is reported. |
| test/scrolling.mjs | A finger that swipes, stops a fling or joins a scroll changes nothing. |

## Finding your way

All of these are in site/src, with their tests beside them.

| For | Read |
|-|-|
| What an engine is | engine, gearbox, classics |
| Its voice | samples, crank, pipe, filters, voice, level, bench, traces |
| The trip past the listener | plan, car, driver (Flat out), cruise (Steady and Braking), trip, recording, blend, wav |
| What's stored and shared | workshop, planner, garage, row, sharing, link |
| What's playing | player (the switch), drive, live_engine, recorder, silence, pacing, speaker |
| What's drawn | app, views/, plot, words |
| The tests' shared helpers | examples.tests, visits.tests |

The page uses Stet's look, icons, tabs, toasts, tooltips, shortcuts, sortable and undo. It leaves out data_table, since the lists of cylinders and gears are short forms, with nothing to sort or filter. Its sliders are the browser's own, with a finger's first touch held back, since widgets/range_slider is for two thumbs. The notices of waiting audio and unreadable engines aren't toasts, since each has to last as long as its cause.
