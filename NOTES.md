# Notes

## Open questions
None.

## Rules that must always hold
1. The recording never stalls or runs backward, and none of it is cut off: the time map always moves
   forward, from the tape's first frame to its last.
2. Left and right stay together: both channels use the same map.
3. Where the hum is too weak to follow, the stretch is flagged, plays at one constant speed and has no hum
   taken out, and a tape that's flagged whole comes out unchanged. The one exception is a named player's hum,
   which is taken out of the whole recording.
4. The output has exactly the sample count that was announced beforehand, and a call that's refused
   writes nothing.
5. A note that was sung steadily comes out steady and at its true pitch wherever the hum is reported as
   followed, and a steady tape stays steady all through. README.md gives the limits of this rule.
6. Singing or a tune isn't mistaken for hum, the tape's or the player's: its vibrato stays, and its notes
   aren't removed. README.md gives the limits of this rule.
7. Once the player is named, its hum doesn't set the pitch, even while it fades or swells. README.md gives the
   limits of this rule.
8. Taking out hum doesn't put hum into a silence. README.md gives the limits of this rule.
9. With no player named, nothing is measured or taken out as the player's, and its level is 0.
10. Parts that meet end to end have, between them, exactly as many samples as the whole, and a part that's the
    whole transfer comes out as `restore` gives it, sample for sample.

## Other rules

### What counts as hum
- A tone lasts long enough to be hum if it sounds for 95% of some 16 seconds, or of the whole recording if
  that's shorter. Hum that comes in shorter bursts is flagged.
- A tone that's over 86 dB below the sound around it doesn't count.
- If the recording has samples beyond 1, its largest sample counts as full scale.
- One of the first three harmonics has to be heard. Those up to the twelfth then refine the speed.
- A tone that would put the tape over 9% fast or slow isn't taken for hum. On a tape with both mains
  frequencies, the parts with the other one are flagged.
- The caller's word on the mains is taken, unless another harmonic of 50 Hz wavers along with what would
  be a lone third of 60 Hz.
- A tone that README.md's rule takes for a tune is set aside in its own band and channel, and so are its overtones.
- A quiet drone near one of the first three harmonics, such as a motor's, is set aside if more harmonics
  agree against it than with it. Its band is then ignored until another harmonic agrees with it again.
  Otherwise the lowest tone sets the pitch, even if that's the drone, except as README.md says of a
  player's buzz.
- A tone that disagrees with a player's possible buzz is taken to go on while a louder sound hides it.
  So the stretch stays flagged until that tone's band is heard again or falls quiet.

### What's flagged
- Hum is too weak if it can't time the tape to 0.25 ms, or is clear for under 0.6 s in all between
  two gaps of 0.6 s. The faintest hum has to be clear for longer. A lone third harmonic has to be
  about three times as loud on a tape that's 7% or 8% off speed.
- The hum is followed through a sound that hides it for up to 0.3 s, if the speed there is sure enough.
  So the worse a tape wavers, the more of its taps are flagged. Hum that stops is always flagged.
- A low sung note bends the hum just as a guitar does, and is judged by its sound alone. So a bass voice on
  a badly wavering tape can have a few percent more flagged.
- A clap on a steady tape is passed over. In a rough patch, it's flagged if it may have moved the pitch
  by over 0.3%.
- A join is flagged for about 0.1 to 0.3 s. So is a jerk of the tape that's too quick to tell from one.
- A crossfade is flagged for 0.3 to 3 s. So is a real lurch of the tape that comes with a change in the hum's level.
- The first and last 60 to 80 ms of every recording are flagged, and up to 140 ms at the start of one
  with no hiss.

### The output
- A flagged stretch plays at the average speed of the nearest 4 seconds of followed tape on each side.
- The mains is taken to be exactly 50 or 60 Hz, so its own small drift is corrected as if it were the
  tape's.
- The first twelve harmonics are removed. A harmonic that a loud note has covered for over 2 seconds is left in
  until it's clear again. One that stops is no longer subtracted, unless a note covers it just as it stops.
- The library doesn't clip its output, which can go a little beyond the input's peak.

### A named player
- Its hum is followed as it fades, or swells to up to twice its usual level, and what's taken out follows it.
- The tape's hum isn't followed in a band where what may be left of the player's is over a fifth as loud. That
  includes what the doubt in a fade or a swell could leave.
- A silence is judged in each channel, from the bands that hold the player's hum. If they have under a quarter
  of it for 0.6 s, and little but hiss for half of that, none is taken out there.
- Its level is averaged over the samples of all channels, even if only one has its hum.

### Parts
- A part holds the frames of the whole output that are read from its first frame up to its end. So a part of
  one frame can have no samples, and it then has no flags. Its ends aren't faded.
- A part's hum is judged as the whole side's is, however short or quiet the part is. README.md gives the limits
  of this rule.

### The transfer program
- It clips at 16 bits, and removes its output if it can't write all of it.
- It refuses a WAV file whose header gives too large or too small a size for its sound, as after a crash or
  from a pipe.
- It prints the player's level to 0.1 dB, and says that it found none only if that's exactly 0.
- `--part` takes seconds as digits, with digits on both sides of any point, and rounds them to the nearest frame,
  with halves going up. FROM and TO are compared with each other as written, and with the file's end once
  they're rounded. So a FROM just at the end saves an empty file.
- With `--part`, the flagged times that it prints are times in the file that it saved.
