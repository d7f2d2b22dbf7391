# Notes

## Open questions
- SPEC.md gives no figure for "within tolerance". Here it is a millionth of the recording's peak
  (-120 dB), at every sample.

## Rules that must always hold
1. I never get more resonators than my budget.
2. No tone is selected twice.
3. Each accepted tone lowers the remaining error.
4. If I edit nothing, I hear my recording again, within tolerance.
5. The leftover attack, and an unedited rendering, have exactly as many samples as my recording.
   Nothing drones on after it.
6. Pitch, ring and attack are separate: turning one leaves the other two alone.
7. Playing a hit is safe on an audio thread: it never allocates, and the size of the host's buffers
   doesn't change the sound.
