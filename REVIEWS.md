# Reviews

## 2027-01-09, at da9b5bb
I tried made-up tapes through a Rust caller and the transfer program, with a player named and without:
- Rates from 2 to 192 kHz, odd scales, offsets, dead channels, clipping, fades, lead-ins, dropped samples,
  changes of speed, bells and soft notes.
- 1,650 drawn tapes of up to 100 s, each planned three ways and cut into parts, and two-hour sides. None
  panicked or was slow.
- `--part` at its edges, files that were empty, cut short, joined or piped, and outputs that exist or are links.

Each input below is a 16-bit WAV file, in mono at 8,000 Hz, that lasts 120 s. Sample i is played at p = i/8000 s,
and was recorded at t, the integral up to p of 1.02 + 0.012 sin(2π·0.6p) + 0.007 sin(2π·1.7p).
- The side is 0.2 sin(2π·880t) + 0.003 sin(2π·50t) + 0.003 sin(2π·100t) + 0.002 sin(2π·150t) +
  0.001 sin(2π·200t) + 0.0015u. A number s starts as 1. Before each sample it becomes
  (1664525s + 1013904223) modulo 2³², and u is s/2³¹ − 1.
- player(g) is the sum of (g/k) sin(2π·k·50·q + k²) for k from 1 to 8, where q = p + 0.006 sin(2π·p/100).

### Bugs, worst first
**1. Where a transfer is faded in or out, a named player sets the pitch, with no flag.**
- Input: (side + player(0.006)) × min(1, p/5, (120 − p)/5), with `--player 50 50`.
- Right: the note is within 0.5% of 880 Hz, or else it's flagged. Rules 5 and 9 in NOTES.md say so, and no limit in
  README.md covers a fade. With no player, the same faded side comes out at 880 Hz.
- Seen: 0.06 to 1.84 s and 121.05 to 122.25 s are reported as followed, but keep the tape's speed and all its wow.
  The note is at 910 Hz at 0.2 s, 885 Hz at 1.1 s and 910 Hz at 121.3 s.
- Fades of 1 to 10 s did the same, for g from 0.003 to 0.01, with up to 4 s wrong. So does a fade between two
  songs: with a gain of (|p − 60| − 1)/3, kept within 0 to 1, the note is at 913 Hz at 63.08 s, unflagged.

**2. With a player named, its hum is added to a silence of under 4 s.**
- Input: side + player(0.006), but 0 while p < 3, as when the deck is started just after the recorder. Run it with
  `--player 50 50`.
- Right: those 3 s stay silent. README.md lets some hum remain within 2 s of where it starts, but there was none
  here to remain, and the first second is further off than that.
- Seen: all 3 s hum, with an RMS of 0.0052, which is the player's full level. The stretch is flagged as too weak to
  follow, and nothing says that sound was added.
- A pause does it too: side + player(0.009), but 0 for p from 60 to 63, has 0.0079 all through the pause. It also
  happens with hiss in place of digital silence. Some lengths and levels get less hum, and most of those are
  reported as followed. Silences of 4 s or more stayed silent.

**3. A song saved with `--part` keeps a loud hum that the whole side loses, if the side clips elsewhere.**
- Input: side + 0.03 sin(2π·50t), plus 1.5 sin(2π·880t) for p from 5 to 6, clipped to 16 bits. Run it with `50`,
  and with `--part 60 90 50`.
- Right: the two agree. NOTES.md says that a part's hum is judged as the whole side's is, and README.md gives
  0.00005 as the worst difference.
- Seen: the 50 Hz tone is 0.000001 from 70 to 80 s of the whole, and 0.033 from 10 to 20 s of the part, which has no
  flag. Without the clipped second, the whole keeps it too. The range is narrow: it took a harmonic of 0.0305 to
  0.036, and one of 0.028 was taken out of both.

### For the owner to decide
These could hurt a user, and none is flagged or reported. The first three aren't named in README.md as they stand.
- **Two WAV files joined end to end,** as by `cat`, lose the second. The program saves the first and exits with 0,
  though it refuses other files whose header leaves out sound.
- **A faint note right on a harmonic is taken out with no player named,** even with 1% vibrato. On a steady tape,
  4 s of 0.005 sin(2π·100t) vanished. It was kept at 0.008, or at 98 Hz. README.md gives this limit only for a named
  player, and for notes with no vibrato.
- **One stroke of a bell retunes a tape that has no hum.** On a steady tape, 0.3 exp(−x/5) sin(2π·104x), from 20 s
  into 90 s, has 24 s reported as followed, and all of the tape comes out 3.8% flat. It meets NOTES.md's rule for hum,
  but README.md warns only of a note that never dies away. A motor at 48.5 Hz does the same, by 3.1%.
- **A named player whose mains strays beyond 0.1% sets the pitch.** On a tape with no hum, a drift of 0.2% had 46 s
  of 120 followed, and up to 4% off. At 0.4% it was 96 s, and the player's level was 0. With the side's own hum,
  0.2% had 65% flagged, and 0.4% left 9 s up to 3.7% off. Is real mains steady enough for that limit?
- **A tape that sticks for a few seconds** can be followed at the wrong harmonic. One that sagged by 20% over 6 s
  was 25% off for 0.4 s. README.md gives this for a tape that's far off speed.
- **These accepted limits are as README.md says.** An unnamed player(0.01) left 3.9%. A motor on a true tape, with the
  player named, left 3.3%. A lone fourth harmonic that was called 60 Hz left 10%, and double speed an octave. A plan
  restores another recording of the same length, and a part ignores a bad sample that's far off.

README.md's "Try it" says to put `--player 50` before the other arguments. Cargo refuses that unless `--` comes first.

## 2027-01-09, at b7c9965
The code is the same as in the review above, so its findings stand. I looked where it didn't, with made-up tapes:
- Melodies, organ chords, repeated notes, and voices that glide or swell, with full, partial and no hum.
- Wow and flutter from 0.02 to 48 Hz, drifting speed, the wrong mains, rumble, dropouts, crossfades, swapped channels,
  a copy of a tape with both hums on it, and the program's own output as its input.
- A named player that's loud, pulsing or cut, or in a transfer of 1 to 20 s. It never set the pitch.
- Sixteen threads at once, one core, calls after a failed check, six programs saving to one name, odd file names and
  a full standard output. None went wrong.

Each input is a 16-bit WAV file as above, with the same p, u and player(g). Let note(t) be 0.2 sin(2π·880t), and
hum(t) be the side's four harmonics. Each bug was seen through the transfer program.

### Bugs, worst first
**1. A soft, low melody is taken for hum. It's flattened to one pitch and taken out, and the rest goes out of tune.**
- Input: a steady tape with no hum, note(p) + 0.025 sin(2πφ) + 0.0015u, run with `60`. Before each sample, φ grows
  by f/8000, where f goes round 110, 123.47, 130.81 and 123.47 Hz (A, B, C, B), for 1.5 s each.
- Right: it's flagged whole and unchanged. SPEC.md says that no wobble is invented, and rules 6 and 7 in NOTES.md say
  that notes aren't removed and a steady tape stays steady. README.md only warns of one note that never dies away.
- Seen: 83% is reported as followed. The 880 Hz note jumps about with the tune, to 855 Hz at 60.5 s, 960 Hz at 62 s and
  807 Hz at 65 s. The melody falls to about a quarter of its level.
- It also happens with overtones, 1% vibrato and a breath of 0.6 s every 12 s, at a level of 0.01, and with `50` for
  tunes around 100 or 150 Hz. With a real hum of 0.003 at 120 Hz and 0.001 at 240 Hz, 96% is followed, and is as wrong.
- A breath of 0.5 s every 6 s, a wider tune, or hum with all four harmonics kept it away. So did a level of 0.04 or
  0.06, apart from a second or less on two tapes with that partial hum.

**2. Slight flutter gets a tape with strong, clear hum flagged as too weak, and it keeps much of its wow and hum.**
- Input: note(t) + 3·hum(t) + 0.0003u, with 0.003 sin(2π·12p) added to the side's speed. Run it with `50`.
- Right: the wow and the hum are taken out, and only the flutter is left, as README.md says. That's what happens with
  five times the hiss, which has only its ends flagged. So this hum isn't too weak.
- Seen: 73 s of 122 are flagged, in 666 pieces. The note still swings from 862 to 898 Hz, and the hum cuts in and out
  about five times a second.
- Flutter of 0.2% RMS, spread from 4 to 40 Hz, had 25% flagged. With the side's usual hiss, 8·hum(t) had 31% flagged
  at 12 Hz. The side's usual hum and hiss were unharmed.

**3. A crossfaded join makes a steady tape lurch by 3%, with no flag.**
- Input: note(p) + (1 − x)·hum(p) + x·hum(p + 0.003) + 0.0015u, where x is (p − 60)/0.1, kept within 0 to 1. That's
  two takes that were joined in an editor. Run it with `50`.
- Right: the join is flagged, or the note stays within 0.3%. README.md only lets a shift of under 0.1 ms pass on a
  steady tape, and this one is 3 ms.
- Seen: only the tape's ends are flagged, and the note dips to 853 Hz at 60.05 s.
- Shifts of 1 to 3 ms were missed with crossfades of 0.1 to 0.3 s, and left 0.4% to 3%. Crossfades of up to 0.05 s
  were flagged.

**4. With the wrong mains, a tape that's 8% off and has slow wow comes out 20% off, with no flag.**
- Input: note(t) + hum(t) + 0.0015u, at a speed of 1.08 + 0.02 sin(2π·0.1p). Run it with `60`.
- Right: it's flagged whole and unchanged. README.md's one exception is a slow tape with only a fourth harmonic.
- Seen: all but 0.5 s is reported as followed, and the note is at 1,056 Hz. With `50` it's at 880 Hz.
- A 60 Hz tape at 0.92 that's called 50 comes out at 733 Hz. The range is narrow: with wow of up to 3%, it took a tape
  at least 7% off, and wow no quicker than 0.15 Hz.

**5. Running a restored side through again can put the wow back.**
- Input: note(t) + 8·hum(t) + 0.0001u + player(0.006), at the side's speed, run with `--player 50 50`. That comes out
  within 0.01% of 880 Hz. Then run the output with `50`, as one might to cut a song from it.
- Right: it's steady and has no hum to speak of, so it stays steady, by rule 7.
- Seen: 22 s are reported as followed, and the note wavers there, up to 915 Hz at 53.65 s. The flagged rest is about 2%
  sharp. Naming the player again doesn't help.
- It took a very clean transfer with a player's hum. With hiss of 0.0003u or more, those sides came out unchanged.

### For the owner to decide
- **A song with no hum is retuned to the speed of its neighbor.** 100 s at true speed with no hum, as from a recorder
  on batteries, then 20 s with hum at 0.93, had the first song 7.5% sharp. That's NOTES.md's rule, and the song is
  flagged, but the report doesn't say that its pitch was changed.
- **A held note that swells in beside a lone harmonic bends a steady tape.** With only 0.003 of hum at 100 Hz, a 98 Hz
  note that rose to 0.05 over 2 s left 3.3% for 0.2 s, unflagged. README.md gives such a limit only for a guitar.
- **"Up to 36% fast, it's flagged whole" fails at its edge.** At 1.36, with wow of 1.5% at 0.1 Hz, 69% was followed, and
  came out 50% sharp.
- **Subnormal samples are nine times as slow,** as a caller's own filter may leave in a silence. Half an hour of
  44.1 kHz stereo that was nearly all 1e-40 took 29 s, against 3 s for zeros. A 16-bit file can't hold them.
