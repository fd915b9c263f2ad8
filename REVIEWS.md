# Reviews

## 2027-01-09, at da9b5bb
I tried made-up tapes through a Rust caller and the transfer program, with a player named and without:
- Rates from 2 to 192 kHz, odd scales, offsets, dead channels, clipping, fades, lead-ins, dropped samples,
  changes of speed, bells and soft notes.
- 1,650 drawn tapes of up to 100 s, each planned three ways and cut into parts, and two-hour sides. None
  panicked or was slow.
- `--part` at its edges, files that were empty, cut short, joined or piped, and outputs that exist or are links.

Each input below is a 16-bit WAV file, in mono at 8,000 Hz, that lasts 120 s. Sample i is played at p = i/8000 s,
and was recorded at t, the integral up to p of 1.02 + 0.012 sin(2π·0.6p) + 0.007 sin(2π·1.7p).
- The side is 0.2 sin(2π·880t) + 0.003 sin(2π·50t) + 0.003 sin(2π·100t) + 0.002 sin(2π·150t) +
  0.001 sin(2π·200t) + 0.0015u. A number s starts as 1. Before each sample it becomes
  (1664525s + 1013904223) modulo 2³², and u is s/2³¹ − 1.
- player(g) is the sum of (g/k) sin(2π·k·50·q + k²) for k from 1 to 8, where q = p + 0.006 sin(2π·p/100).

### Bugs, worst first
**1. Where a transfer is faded in or out, a named player sets the pitch, with no flag.**
- Input: (side + player(0.006)) × min(1, p/5, (120 − p)/5), with `--player 50 50`.
- Right: the note is within 0.5% of 880 Hz, or else it's flagged. Rules 5 and 9 in NOTES.md say so, and no limit in
  README.md covers a fade. With no player, the same faded side comes out at 880 Hz.
- Seen: 0.06 to 1.84 s and 121.05 to 122.25 s are reported as followed, but keep the tape's speed and all its wow.
  The note is at 910 Hz at 0.2 s, 885 Hz at 1.1 s and 910 Hz at 121.3 s.
- Fades of 1 to 10 s did the same, for g from 0.003 to 0.01, with up to 4 s wrong. So does a fade between two
  songs: with a gain of (|p − 60| − 1)/3, kept within 0 to 1, the note is at 913 Hz at 63.08 s, unflagged.

**2. With a player named, its hum is added to a silence of under 4 s.**
- Input: side + player(0.006), but 0 while p < 3, as when the deck is started just after the recorder. Run it with
  `--player 50 50`.
- Right: those 3 s stay silent. README.md lets some hum remain within 2 s of where it starts, but there was none
  here to remain, and the first second is further off than that.
- Seen: all 3 s hum, with an RMS of 0.0052, which is the player's full level. The stretch is flagged as too weak to
  follow, and nothing says that sound was added.
- A pause does it too: side + player(0.009), but 0 for p from 60 to 63, has 0.0079 all through the pause. It also
  happens with hiss in place of digital silence. Some lengths and levels get less hum, and most of those are
  reported as followed. Silences of 4 s or more stayed silent.

**3. A song saved with `--part` keeps a loud hum that the whole side loses, if the side clips elsewhere.**
- Input: side + 0.03 sin(2π·50t), plus 1.5 sin(2π·880t) for p from 5 to 6, clipped to 16 bits. Run it with `50`,
  and with `--part 60 90 50`.
- Right: the two agree. NOTES.md says that a part's hum is judged as the whole side's is, and README.md gives
  0.00005 as the worst difference.
- Seen: the 50 Hz tone is 0.000001 from 70 to 80 s of the whole, and 0.033 from 10 to 20 s of the part, which has no
  flag. Without the clipped second, the whole keeps it too. The range is narrow: it took a harmonic of 0.0305 to
  0.036, and one of 0.028 was taken out of both.

### For the owner to decide
These could hurt a user, and none is flagged or reported. The first three aren't named in README.md as they stand.
- **Two WAV files joined end to end,** as by `cat`, lose the second. The program saves the first and exits with 0,
  though it refuses other files whose header leaves out sound.
- **A faint note right on a harmonic is taken out with no player named,** even with 1% vibrato. On a steady tape,
  4 s of 0.005 sin(2π·100t) vanished. It was kept at 0.008, or at 98 Hz. README.md gives this limit only for a named
  player, and for notes with no vibrato.
- **One stroke of a bell retunes a tape that has no hum.** On a steady tape, 0.3 exp(−x/5) sin(2π·104x), from 20 s
  into 90 s, has 24 s reported as followed, and all of the tape comes out 3.8% flat. It meets NOTES.md's rule for hum,
  but README.md warns only of a note that never dies away. A motor at 48.5 Hz does the same, by 3.1%.
- **A named player whose mains strays beyond 0.1% sets the pitch.** On a tape with no hum, a drift of 0.2% had 46 s
  of 120 followed, and up to 4% off. At 0.4% it was 96 s, and the player's level was 0. With the side's own hum,
  0.2% had 65% flagged, and 0.4% left 9 s up to 3.7% off. Is real mains steady enough for that limit?
- **A tape that sticks for a few seconds** can be followed at the wrong harmonic. One that sagged by 20% over 6 s
  was 25% off for 0.4 s. README.md gives this for a tape that's far off speed.
- **These accepted limits are as README.md says.** An unnamed player(0.01) left 3.9%. A motor on a true tape, with the
  player named, left 3.3%. A lone fourth harmonic that was called 60 Hz left 10%, and double speed an octave. A plan
  restores another recording of the same length, and a part ignores a bad sample that's far off.

README.md's "Try it" says to put `--player 50` before the other arguments. Cargo refuses that unless `--` comes first.
