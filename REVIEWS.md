# Reviews

## 2027-01-08, of b2c9f5c

One bug was found. Every example uses `?seed=7`, and whatever isn't given is as the job starts.

### Bug: Motor drive is Out of view with its whole top and bottom on the screen

- **Input.** On Motor drive, set Probe to ×10, Time/div to 5 µs and Level to 8.00 V. Volts/div then reads 5 V. Put cursor A on the flat bottom, at 0 V, and B on the flat top, at 2.13 div. Hand in.
- **The right answer** is Trusted. The card asks for the trace's highest and lowest points, and README.md and the manual only flag a trace if what's measured is partly out of view. Here the flat top runs for over four divisions, and the flat bottom for over one. Both are drawn at the real signal's heights, and the reading is 0.2% out. With Level at 6.00 V, the trace has the same top and bottom, and the same cursors are Trusted.
- **What it did.** It's Flagged, with 10.7 V against 10.7 V, as "Out of view: Slope at Rising. The sweep started too late to show all that you had to measure." The hint says to change Slope too. The logbook blames Slope, and the job can no longer count as trusted at the first try.
- **How often.** Falling at 4.00 V does the same. For each of the seeds 0 to 99, Motor drive has settings at Delay 0 where a trace of exactly the signal's full height has Out of view as its only flaw. The other three voltage jobs have some too, but far fewer, and those weren't looked at on the page.

### For the owner to decide

README.md names each of these gaps, and each was seen on the page.

- **Sonar's answer can be learned by heart.** Twenty new signals were all either 25.4 to 25.6 kHz, or 50.8 to 51.2 kHz. So about half the time, the answer that a debrief gave away is right for the next signal too.
- **The cursors needn't be on what's asked for.** On Reply, with Holdoff at 2 ms and Delay at 700 µs, cursors at 700 and 776 µs are Trusted and "Spot on", though the fifth pulse only starts at 900 µs.
- **A second tab gives the class's answer away.** Open two tabs, hand in anything in one, and the other still has that signal. It's Trusted there, though not at the first try.
- **A debrief with four flaws doesn't fit 1280 by 800,** though the ticket asks that the page does. Motor drive at 100 mV/div and 1 ms/div makes it 855 tall.
- **A saved logbook that's cut short loses all its answers,** even the whole ones, and so the class's signals come back. The page says that it starts empty, and keeps the old text, but offers no way to restore it.

### What else was tried, with nothing found

- In Chromium: the ticket's cases, the largest and smallest frequencies, and 583 answers from random settings across the ten jobs, for panics, the debrief's wording and its height.
- Double clicks on Hand in, Next job and Try a new signal at six window sizes, a drag that ends off the screen, reduced motion, and phone widths from 320.
- Negative, huge and malformed seeds, two tabs, full storage, and logbooks that were damaged, empty or 20,000 entries long.
- On the rules alone: following the hints from 12,000 random series of knob turns. All ended at a sound trace.
