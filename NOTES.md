# Notes

## Open questions
- Rules 3 and 8 limit how well very short wires (a ring under about 0.1 s) are fitted. A tone that
  fits their tail is loud at the start, where it can't take the click and so adds error. Both rules
  are kept, and the tail is fitted a few decibels less closely than it could be. Is that all right?
- Rules 8 and 9 meet in a short, dull thud, which may be a few partials or may be noise. It counts
  as partials while one tone has a fifth of what rings. So a wood block is found, but a dull click
  under short, dull noise is more often partly taken. Is that the right way round?
- Rule 9 is missed for short partials that overlap in pitch. Their start looks like a click, so
  about 1 damped drum in 30 leaves over a tenth of its energy in the attack. Is that all right?
- A recording that was faded out while it still rang can end with a click once it's edited, and one
  that was gated rings faintly through its silence. Should the fade be kept, and applied to an edit?
- An edit of a distorted recording can be 18 to 24 dB louder than it. Should a voice limit that?
- Rule 3 is judged on a closed form for each proposal's error, and the result is played once to
  confirm it. Playing every proposal would make an analysis about five times as slow. Is the closed
  form firm enough?

## Rules that must always hold
1. I never get more resonators than my budget.
2. No tone is selected twice. The same tone means the same frequency and ring.
3. Each accepted tone lowers the remaining error, which includes the click.
4. If I edit nothing, I hear my recording again, within tolerance. That's a millionth of its peak
   (-120 dB) at every sample, plus the smallest step of a 32-bit float.
5. The leftover attack, and an unedited rendering, have exactly as many samples as my recording.
   Nothing drones on after it.
6. Pitch, ring and attack are separate: turning one leaves the other two alone. Pitch and ring
   leave the leftover alone.
7. Playing a hit is safe on an audio thread: it never allocates or panics, and the size of the
   host's buffers doesn't change the sound.
8. A larger budget doesn't take the stick's click away from the attack control, on a noisy drum as
   on a clean one.
9. What rings in my drum follows pitch and ring.

## Other rules
- Silence, an empty recording or a budget of 0 gives no resonators, and the attack is the recording.
- The search also stops early after eight tones in a row that each remove under 0.01% of the error,
  either in all or after the opening.
- A budget above 2^24 counts as 2^24, which is more tones than any memory could refit.
- The error includes the click and the start of any wires, so a `depth` below their level is never
  reached.
- If a click cancels the start of a much fainter tone, the true tone would raise the error. It's tried
  at half its level, and a faint, short resonator may then make room for the rest. If even half
  raises the error, it stays in the attack.
- The onset is the foot of the first rise to a tenth of the peak. What comes before it is all attack.
- Numbers that aren't finite are refused, and so are a negative frequency and a ring of 0 or less.
- A recording near the largest 32-bit float is refused if its attack would overflow.
- Output isn't clipped or normalized. A negative amplitude or attack turns that part upside down.
- A new voice is silent until it's struck, and striking it again cuts off what it was playing.
- New pitch and ring settings take effect within 32 samples. The attack's level changes at once.
- When a longer ring moves a hit's end later, the resonators fade over up to 20 ms before they stop.
- If a ring above 1 is turned down during a hit, the fade takes all 20 ms, even past the hit's end.
- A hit whose `end` is at or before its onset plays only its attack.
- A voice that has played for 2^55 samples (over 5,000 years) stops until it's struck again.
- A resonator is dropped once it has fallen by 180 dB, or up to 768 samples later.
- The demo mixes a file's channels down to one, writes 32-bit floats, and takes a ring of at most 100.
