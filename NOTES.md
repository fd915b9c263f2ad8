# Notes

## Open questions
- **Should a tape that runs steadily fast or slow be corrected too?** The spec asks for "a steady
  pitch". The hum gives the true speed, so we restore the true pitch, and the output is longer or
  shorter than the input.
- **At what speed does a flagged stretch play?** The spec only says that no wobble is invented. We
  hold the average speed of the followed tape around it, since going back to the transfer's own
  speed would make the pitch jump on a tape that runs fast or slow.

## Rules that must always hold
1. The recording never stalls or runs backward, and none of it is cut off: the time map always moves
   forward, from the tape's first frame to its last.
2. Left and right stay together: both channels use the same map.
3. Where the hum is too weak to follow, the stretch is flagged, and it plays at one constant speed.
4. The output has exactly the sample count that was announced beforehand, and a call that's refused
   writes nothing.
5. Where the hum is followed, a note that was sung steadily comes out steady, at its true pitch.
6. The singing isn't mistaken for hum: its vibrato stays, and its notes aren't removed.
