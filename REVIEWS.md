# Reviews

## 2027-01-08, of b2c9f5c

One bug was found. Every example uses `?seed=7`, and whatever isn't given is as the job starts.

### Bug: Motor drive is Out of view with its whole top and bottom on the screen

- **Input.** On Motor drive, set Probe to ×10, Time/div to 5 µs and Level to 8.00 V. Volts/div then reads 5 V. Put cursor A on the flat bottom, at 0 V, and B on the flat top, at 2.13 div. Hand in.
- **The right answer** is Trusted. The card asks for the trace's highest and lowest points, and README.md and the manual only flag a trace if what's measured is partly out of view. Here the flat top runs for over four divisions, and the flat bottom for over one. Both are drawn at the real signal's heights, and the reading is 0.2% out. With Level at 6.00 V, the trace has the same top and bottom, and the same cursors are Trusted.
- **What it did.** It's Flagged, with 10.7 V against 10.7 V, as "Out of view: Slope at Rising. The sweep started too late to show all that you had to measure." The hint says to change Slope too. The logbook blames Slope, and the job can no longer count as trusted at the first try.
- **How often.** Falling at 4.00 V does the same. For each of the seeds 0 to 99, Motor drive has settings at Delay 0 where a trace of exactly the signal's full height has Out of view as its only flaw. The other three voltage jobs have some too, but far fewer, and those weren't looked at on the page.

### For the owner to decide

README.md names each of these gaps, and each was seen on the page.

- **Sonar's answer can be learned by heart.** Twenty new signals were all either 25.4 to 25.6 kHz, or 50.8 to 51.2 kHz. So about half the time, the answer that a debrief gave away is right for the next signal too.
- **The cursors needn't be on what's asked for.** On Reply, with Holdoff at 2 ms and Delay at 700 µs, cursors at 700 and 776 µs are Trusted and "Spot on", though the fifth pulse only starts at 900 µs.
- **A second tab gives the class's answer away.** Open two tabs, hand in anything in one, and the other still has that signal. It's Trusted there, though not at the first try.
- **A debrief with four flaws doesn't fit 1280 by 800,** though the ticket asks that the page does. Motor drive at 100 mV/div and 1 ms/div makes it 855 tall.
- **A saved logbook that's cut short loses all its answers,** even the whole ones, and so the class's signals come back. The page says that it starts empty, and keeps the old text, but offers no way to restore it.

### What else was tried, with nothing found

- In Chromium: the ticket's cases, the largest and smallest frequencies, and 583 answers from random settings across the ten jobs, for panics, the debrief's wording and its height.
- Double clicks on Hand in, Next job and Try a new signal at six window sizes, a drag that ends off the screen, reduced motion, and phone widths from 320.
- Negative, huge and malformed seeds, two tabs, full storage, and logbooks that were damaged, empty or 20,000 entries long.
- On the rules alone: following the hints from 12,000 random series of knob turns. All ended at a sound trace.

## 2027-01-08, a second review, of d296d96

Two bugs were found, both in the layout on small screens, where the ticket says that the page "still suits a phone". No new wrong grade, lost answer or panic was found. The Motor drive bug above is still open. All of this was on the release build in Chromium, with phones and touch emulated. Every example uses `?seed=7`.

### Bug: on a phone, the scope jumps under the finger that's dragging Level

- **Input.** At 390 by 844, open Test tone, whose hints start on. Drag the T marker down from 3.20 V to about −1.7 V, just inside the bottom of the wave. Keep the finger at that height, and let it move a pixel left and right.
- **The right answer** is that Level stays at −1.70 V, and the trace stays Triggered. The manual says that the marker can be dragged, and the finger is neither going up nor down. That's what happens with the hints off.
- **What it did.** With every move, Level flips between −1.70 V, Triggered, and −2.40 V, Rolling, and the whole scope jumps 21 pixels up or down. On the way there, Level also skips from 1.80 V to 0.90 V, where the same move otherwise takes off 0.2 V.
- **Where.** It's the first thing that the first job asks for. It flips with the page scrolled by 0, 150, 300 or 450 pixels, and at 412 by 915. It didn't at widths of 360, 375 or 768. The widths may depend on the font.

### Bug: the readouts above the trace spill out of the screen

- **Input.** At a width of 320, 340, 360 or 720, open Motor drive, and hand in without changing anything.
- **The right answer** is that "Stopped, not triggered", Δ and the trigger's level all stay on the scope's screen, as they do at 390. The level is one of the settings that this debrief blames.
- **What it did.** They run together, and "Rising at −500 mV" ends 50, 30, 10 and 46 pixels beyond the screen's frame. At 320, 340 and 360 the page then scrolls sideways, by 34, 14 and 2 pixels. With Slope at Falling it's a little worse. At 720 the voltage is then printed in orange over the Vertical panel, and it spills at 744, 768 and 1080 too.

### For the owner to decide

- **In a light high-contrast theme, the knobs can't be seen.** With forced colors, all the dials vanish and leave only their − and + buttons. No control lights up for a hint, and the trace is pale green on white. README.md says that colors aren't tested.
- **A small phone on its side can't show the trace and the panel together.** At 667 by 375, the scope's screen is taller than the window, and is far out of sight while Level is turned. A swipe on it moves a cursor, and doesn't scroll.
- **The other three voltage jobs can be Out of view at their full height,** as the first review suspected. Guitar pedal at 1 V/div, 200 µs/div and Level −2.10 V is Flagged, with 4.75 V against 4.75 V. Ripple and Relay kick did the like on the page. Unlike Motor drive, they have no flat top, and a peak really is just off the screen, so this may be fair.

### What else was tried, with nothing found

- On the rules alone, 8,000 random settings, for a debrief that gives opposite advice for one knob, or that blames a control which can't make the trace sound when another can. None gave opposite advice. The 13 of the second kind were on Reply and Relay kick, and weren't followed up on the page.
- Handing in after Back, and in a tab that had been frozen, while another tab added answers. None was lost. With storage refused, the page works and says that it couldn't save.
- Sorting and paging a logbook of 60 answers, the logbook on a phone, dark mode, and addresses with a folder, a fragment or another parameter.
- Double taps, a held Enter, dragging knobs, markers and cursors by mouse and by touch, and a right click during a drag.
- The height at 1280 by 800 with the "isn't the class's signal" notice, hints and 20 cycles, and of 1,200 random debriefs. All with up to three flaws fit.
- The time for a turn of Delay to either end, at every Time/div, with hints and in the debrief, on the last four jobs. The slowest took 34 ms.
