# Reviews

## 2027-01-08, at 3427d85

**No bug was found.** The built page was tried in Chromium, by measurement and not by ear.

### For the owner to decide

Each of these was seen, and each looks deliberate or is left open by the ticket.

1. **On a slow device, a change holds the picture for over half a second.** With the processor slowed 4 or 6 times, choose Steady, press Drive past, and at 2 s press V12. The picture stands still for about 0.3 s at the press, and for 0.6 to 0.7 s when the recording is ready. Each time it then jumps to where it should be. At full speed the holds were 0.13 and 0.17 s. The ticket says that a change never stops the car. No real phone was tried.
2. **A blend between two like sounds can swell or sag,** though each is at 71%, as was asked. Rolling Thunder from Steady to Braking at 3 s swells to 1.4 times its loudness, since the two differ there only in level. The V10 in Steady, moved from 10 m to 17 m, sags to 0.6 at 4 s, since the two partly cancel. That's lower than the 0.7 to which a plain fade takes two unlike sounds.
3. **As the car passes, a blend gives up the 70% to keep the safe level.** Rolling Thunder into the V12 in Steady, halfway at 8 s, has each at 63%. The ticket's case 2 asks for 65% to 75%, though at 2 s.
4. **A sixth engine pushes the oldest out of Not kept with no notice.** Rename an engine and press V12, six times with six names. After a reload the first is gone for good.
5. **Work that has been undone is lost at the next choice.** Rename Rolling Thunder, press Undo, and then press V12. The renamed engine isn't in Not kept, and Undo goes back only to Rolling Thunder.
6. **A damaged engine in the workshop gives way to Rolling Thunder with no notice.** Cut the last character from the stored `engine`, and reload. Its text stays in storage. The garage and Not kept do say when they can't read one.

### What was tried

- **Changes during a drive:** 64 random runs of changes, Undo and Redo, half of them mixed with pauses, moves along the tape and Run it live. Each ended as the saved WAV, sample for sample, within 0.04 s of the picture and within the safe level. Changes alone left no gap. After 100 quick changes, the recording came as soon as after one.
- **The proved rules, on the page:** 90 random engines and runs, many at their limits. The dashboard was read every 0.1 s, and Steady and Braking matched a separate model. No WAV passed 0.44 of full scale. A single cylinder's firings, counted in its WAV, matched the rate worked out by hand, coming and going.
- **Stored work:** two windows at once, full storage, the same engine stored twice, double clicks, and scrapping three engines and bringing them back.
- **Input:** speeds and angles that are out of range, fractional or empty; links with impossible engines or settings; and names with markup, slashes, emoji and a broken character. The saved WAVs and SVGs were well formed.
- **The rest:** the tape's gear numbers at 320, 375 and 1280 px with up to seven close gears, dragging on the dial, and switching Run it live on and off 150 times.

### What the claims permit

In a scratch copy, these slips were made together, and all 103 claims were still proved. README.md is corrected to match.

- Braking is handed other settings, or drives as Steady.
- A blend starts from the wrong sound, is played from the wrong moment, or has the left ear's sound in both ears.
- The car sets off before its sound.
- Keep it and Scrap start from an empty garage, and so write over the stored one.
