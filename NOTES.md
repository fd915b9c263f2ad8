# Notes

## Open questions
- **Should a tape that runs steadily fast or slow be corrected too?** The spec asks for "a steady
  pitch". The hum gives the true speed, so we restore the true pitch, and the output is longer or
  shorter than the input.
- **At what speed does a flagged stretch play?** The spec only says that no wobble is invented. We
  hold the average speed of the followed tape around it, since going back to the transfer's own
  speed would make the pitch jump on a tape that runs fast or slow.

## Rules that must always hold
1. The recording never stalls or runs backward, and none of it is cut off: the time map always moves
   forward, from the tape's first frame to its last.
2. Left and right stay together: both channels use the same map.
3. Where the hum is too weak to follow, the stretch is flagged, and it plays at one constant speed.
4. The output has exactly the sample count that was announced beforehand, and a call that's refused
   writes nothing.
5. Where the hum is followed, a note that was sung steadily comes out steady, at its true pitch.
6. The singing isn't mistaken for hum: its vibrato stays, and its notes aren't removed.

## Other rules
- A tone counts as hum if it's at least 30 dB below full scale, and sounds for 95% of some 16 seconds,
  or of the whole recording if that's shorter. Hum that comes in shorter bursts is flagged. A quiet
  drone that meets this near one of the first three harmonics can't be told from hum.
- If the recording has samples beyond 1, its largest sample counts as full scale.
- One of the first three harmonics has to be heard. Those up to the twelfth then refine the speed.
- Hum is too weak if it can't time the tape to 0.25 ms, or is clear for under 0.6 s at a time. The
  faintest hum has to be clear for longer.
- The first and last 60 to 80 ms of every recording are flagged.
- A flagged stretch plays at the average speed of the nearest 4 seconds of followed tape on each side,
  or at the transfer's own speed if no hum was followed. The correction fades over the 0.1 s beside it.
- The first twelve harmonics are removed, and only outside flagged stretches. A harmonic that a loud
  note has covered for over 2 seconds is left in until it's clear again.
- The mains is taken to be exactly 50 or 60 Hz, so its own small drift is corrected as if it were the
  tape's.
- The library doesn't clip its output, which can go a little beyond the input's peak. The transfer
  program clips at 16 bits, and never replaces a file.
