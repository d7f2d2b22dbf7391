# Notes

## Open questions
None.

## Rules that must always hold
1. I never get more resonators than my budget.
2. No tone is selected twice. The same tone means the same frequency and ring.
3. Each accepted tone lowers the remaining error, which includes the click.
4. If I edit nothing, I hear my recording again, fade and silence included, within tolerance. That's
   a millionth of its peak (-120 dB) at every sample, plus the smallest step of a 32-bit float.
   The resonators, the attack and the wash add up to it.
5. The attack, and an unedited rendering, have exactly as many samples as my recording.
   Nothing drones on after it.
6. Pitch, ring, attack and wash are separate: turning one leaves the others alone. Pitch leaves the
   wash alone, and both pitch and ring leave the attack alone. Ring leaves a fall in pitch as it was
   recorded, and pitch moves all of it by one interval, in the same time. Moving either may still
   fade the resonators out at the hit's end.
7. Playing a hit is safe on an audio thread at any ring: it never allocates or panics, and the size
   of the host's buffers doesn't change the sound. The same hit and the same turns give the same
   samples at every strike.
8. A larger budget doesn't take the stick's click away from the attack control, on a noisy drum as
   on a clean one.
9. What rings in my drum follows pitch and ring, whether its pitch is steady or falls. Damping it
   doesn't make it swell back. There are two accepted limits. Short partials that overlap in pitch
   have a start that looks like a click, and it may stay in the attack. And only a smooth fall that
   all of the partials share is followed, as README.md sets out. What my floor leaves out counts as
   a tone that the resonators missed, so pitch doesn't move it.
10. However I turn pitch and ring, the resonators never stop with a click at the hit's end. This is
    about how a hit ends: a resonator that's pitched past half the sample rate may be muted at once,
    and a tiny ring may damp it at once.
11. With steady controls and a ring of 1 or less, only my recording's own silence follows the hit's
    `end`.
12. Wires and wash follow ring. However I turn it, they never jump in level, swell back, bring up my
    recording's hiss, or stop with a click. A longer ring keeps them noise, with no loop, buzz or
    flutter.
13. With ring 1, and attack and wash at the same level, I hear the whole leftover at that level.
14. With a floor, no resonator that the analysis gives me is faint, which is under the size of my
    recording's largest sample times 10^(-floor / 20). A louder partial that stands clear of the
    others is still found, even if a faint one would have been found before it.
15. A floor never changes the onset, end, fade or bend. If no resonator would have been faint, it
    changes nothing. It never changes how a hit is played, and without one it costs no time.

## Other rules
- Silence, an empty recording or a budget of 0 gives no resonators, and the attack and the wash add
  up to the recording.
- The search also stops early after eight tones in a row that each remove under 0.01% of the error,
  either in all or after the opening.
- A budget above 2^24 counts as 2^24, which is more tones than any memory could refit.
- The error includes the click and the start of any wires, so a `depth` below their level is never
  reached.
- If a click cancels the start of a much fainter tone, the true tone would raise the error. It's
  tried at half its level, and a faint, short resonator may then make room for the rest. If even
  half raises the error, it stays in the leftover.
- Rules 3 and 8 both stand, even though very short wires are then fitted less closely.
- Where rules 8 and 9 meet in a short, dull thud, finding a wood block matters more. The thud counts
  as partials while one tone has a fifth of what rings.
- Rule 3 may be judged on a closed form for each proposal's error, so long as the last error is
  measured on every call and the form is tested against playing.
- Faint tones count toward neither the budget nor the `depth`, when a floor leaves them out.
- A floor's peak is that of the whole recording, even if it comes before an `onset` that I give.
- Where rules 3 and 14 meet, rule 3 stands. A loud tone that only helped by canceling faint ones is
  left out with them.
- The onset is the foot of the first rise to a tenth of the peak. What comes before it is all
  attack.
- Silence is zeros, or a dither that is 60 dB below the peak and holds its level for 5 ms, or for up
  to 20 ms if zeros follow it.
- A sound that has fallen by 60 dB has died away, so a gate or a fade after that is ignored.
- A doubtful ending gets a fade, since a missed one clicks. Where silence follows, less evidence
  will do.
- A sound of over 90 ms that ends too slowly for a zero crossing gets a fade of 15 ms if its own
  can't be measured or ruled out.
- Under 1 ms of zeros at the very end is a zero crossing, unless the sound jumps to it.
- A fall that curves the strongest partial's phase by under 0.01 radians gets no bend.
- A small budget, even one of 0, doesn't stop a bend from being found.
- A resonator is muted for as long as a bend holds it past half the sample rate. One that is past
  there without the bend is muted throughout.
- A bend made by hand may have any number of depths, of either sign, so it may rise too.
- A bend starts again with each strike. A turn in the middle of it leaves its timing alone.
- Numbers that aren't finite are refused, and so are a negative frequency, and a ring, a floor or
  a bend's time of 0 or less.
- A recording near the largest 32-bit float is refused if its leftover would overflow.
- A voice never limits, clips or normalizes its output. A negative amplitude, attack or wash turns
  that part upside down.
- A new voice is silent until it's struck, and striking it again cuts off what it was playing.
- New pitch and ring settings take effect within 32 samples. The attack's and the wash's levels
  change at once.
- A ring above 1 moves the resonators' fade later and keeps its length. With no `end`, a fade does
  nothing.
- A hit's own fade of under 1 ms would click, so once it's edited it fades as if it had none.
- If a ring above 1 is turned down during a hit, the resonators' fade takes at least 20 ms, even in
  a short hit.
- A turn never makes a fade jump or rise. If it moves the end later, the level holds until the fade
  comes down to it. If it leaves too little room, the fade runs past the hit's end.
- A hit whose pitch or ring was moved as it rang still fades if they're put back.
- A hit whose `end` is at or before its onset plays no resonators.
- A wash whose ring hasn't been moved is played whole, even past an `end` that was set by hand. Once
  it has been, the wash still fades if ring is put back. With no `end`, it ends when it's used up.
- A wash that is over isn't revived by a turn. Zeros at its end don't count as part of it.
- A late turn fades the wash in as little as 5 ms, if that lets it be over by the hit's end.
- Each recording gets its own noise, so the two channels of a stereo hit stay apart as they ring on.
- A voice that has played for 2^55 samples (over 5,000 years) stops until it's struck again.
- A resonator is dropped once it has fallen by 180 dB, or up to 768 samples later.
- The demo mixes a file's channels down to one, writes 32-bit floats, and takes a ring of at most
  100.
