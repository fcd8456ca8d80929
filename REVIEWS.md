# Reviews

## 2027-01-08, at 66bd588

**One small bug was found.** This review looked where the one below didn't. The built page was tried in Chromium, with touch emulated, and by measurement and not by ear.

### The bug

**If the network is down at the first Run it live, it stays broken until a reload, and the page blames https.**

- **Input:** open the page at 127.0.0.1. Go offline, and press Run it live. Go back online, and press it again.
- **The right answer:** the engine runs at the second press. README.md says that it needs only https or your own machine, and the network is back. The notice at the first press shouldn't blame https.
- **What it did:** every press gave silence and "The engine can't run live here. That needs a page served by https." It still did so 100 s after the network came back, while the page could fetch from its server. A dropped connection or a 404 at the first press does the same. Drive past still works. A reload cures it, but nothing says so, and that loses Undo's steps.

### For the owner to decide

Each of these was seen.

1. **On a phone, a scroll that begins on a slider also sets it.** At 375 px, open Gears and swipe up from the middle of Gear 5. Rolling Thunder's ratios become 13.4, 13.3, 13.2, 13.1 and 13.0, and are stored. Undo brings them back. A swipe on From the road took 10 m to 51 m, which Undo doesn't cover, and one on the tape took a drive from 1 s to 11 s. A plain slider does the same in Chromium, but this page has many.
2. **Run it live can be silent with no notice while it loads.** Have the server stop answering, and press it for the first time. For the 20 s that were watched, the button read Switch off and the dashboard 1,682 rpm, with no sound. The notice of waiting covers only audio that stands still.
3. **Some stops cut the sound dead, which may click.** Pause fades out. Moving along the tape during a drive, Switch off, and going between a drive and the live engine don't. With the V12, the sound fell to nothing in one sample, from as much as 0.16 of full scale. The ticket asks for no click only in a blend.
4. **Going to another tab pauses the drive,** and it stays paused when you come back. That looks deliberate, but README.md doesn't say so.
5. **A damaged name in the stored settings resets only that setting.** Store `plan` as `{"run":"steady","spead":200,"gear":3,"setback":30}`, and reload. It's Steady in gear 3 from 30 m, at 120 km/h. README.md says that all four go back to their defaults.
6. **On a touch screen, the bar is cramped.** At 375 px, the run's buttons hang 5 px below their strip. At 640 by 300, with the engine live, the bar covers over half of the screen.

### What was tried

- **Real mouse, touch and key events:** about 730 random presses and drags, with Undo and Redo in the middle of some. Nothing panicked, and each of the two runs ended with the same WAV and SVG as after a reload. Also the firing order by mouse and by keys, undoing a cylinder while it's held, typing during a drive, the shortcuts from several controls, and tapping Save recording straight from a half-typed speed or angle.
- **Leaving and coming back:** Back and Forward across a link, during a drive and while a recording is made, and a frozen tab while another keeps an engine. No work was lost.
- **A failing network:** dropped, hanging and 404, after the page has loaded. Drives went on working, and so did a page whose worker never loaded.
- **Storage:** none allowed at all, a garage of 500, and 74 one-character cuts in an engine whose neighbors have accents, emoji and backslashes in their names.
- **Names and layout:** 18 names of Unicode spaces, control characters and the like, and an engine near every limit at 320 and 820 px.
- **The tests as JavaScript:** `stet test --js` passed 37 of 46 modules. It couldn't build the other nine, and says that this is a bug in Stet.

## 2027-01-08, at 3427d85

**No bug was found.** The built page was tried in Chromium, by measurement and not by ear.

### For the owner to decide

Each of these was seen, and each looks deliberate or is left open by the ticket.

1. **On a slow device, a change holds the picture for over half a second.** With the processor slowed 4 or 6 times, choose Steady, press Drive past, and at 2 s press V12. The picture stands still for about 0.3 s at the press, and for 0.6 to 0.7 s when the recording is ready. Each time it then jumps to where it should be. At full speed the holds were 0.13 and 0.17 s. The ticket says that a change never stops the car. No real phone was tried.
2. **A blend between two like sounds can swell or sag,** though each is at 71%, as was asked. Rolling Thunder from Steady to Braking at 3 s swells to 1.4 times its loudness, since the two differ there only in level. The V10 in Steady, moved from 10 m to 17 m, sags to 0.6 at 4 s, since the two partly cancel. That's lower than the 0.7 to which a plain fade takes two unlike sounds.
3. **As the car passes, a blend gives up the 70% to keep the safe level.** Rolling Thunder into the V12 in Steady, halfway at 8 s, has each at 63%. The ticket's case 2 asks for 65% to 75%, though at 2 s.
4. **A sixth engine pushes the oldest out of Not kept with no notice.** Rename an engine and press V12, six times with six names. After a reload the first is gone for good.
5. **Work that has been undone is lost at the next choice.** Rename Rolling Thunder, press Undo, and then press V12. The renamed engine isn't in Not kept, and Undo goes back only to Rolling Thunder.
6. **A damaged engine in the workshop gives way to Rolling Thunder with no notice.** Cut the last character from the stored `engine`, and reload. Its text stays in storage. The garage and Not kept do say when they can't read one.

### What was tried

- **Changes during a drive:** 64 random runs of changes, Undo and Redo, half of them mixed with pauses, moves along the tape and Run it live. Each ended as the saved WAV, sample for sample, within 0.04 s of the picture and within the safe level. Changes alone left no gap. After 100 quick changes, the recording came as soon as after one.
- **The proved rules, on the page:** 90 random engines and runs, many at their limits. The dashboard was read every 0.1 s, and Steady and Braking matched a separate model. No WAV passed 0.44 of full scale. A single cylinder's firings, counted in its WAV, matched the rate worked out by hand, coming and going.
- **Stored work:** two windows at once, full storage, the same engine stored twice, double clicks, and scrapping three engines and bringing them back.
- **Input:** speeds and angles that are out of range, fractional or empty; links with impossible engines or settings; and names with markup, slashes, emoji and a broken character. The saved WAVs and SVGs were well formed.
- **The rest:** the tape's gear numbers at 320, 375 and 1280 px with up to seven close gears, dragging on the dial, and switching Run it live on and off 150 times.

### What the claims permit

In a scratch copy, these slips were made together, and all 103 claims were still proved. README.md is corrected to match.

- Braking is handed other settings, or drives as Steady.
- A blend starts from the wrong sound, is played from the wrong moment, or has the left ear's sound in both ears.
- The car sets off before its sound.
- Keep it and Scrap start from an empty garage, and so write over the stored one.
