// The terms that the claims are written in. None of this is run.

part of steadytape

spec fn Plan.advance(self, frame: Int) -> Int { @tape_position(frame + 1) - @tape_position(frame) }

spec fn Plan.has_part(self, start: Int, end: Int) -> Bool { start <= end <= @map.input_frames }

spec fn Plan.is_flagged_whole(self) -> Bool {
  any stretch in @weak_stretches() {
    stretch.output_start == 0 and stretch.output_end == @output_frames()
  }
}

// What the tape itself gave to a transfer. That's all of it, unless a player was named. Only claims
// call this. It isn't a spec function so that they can ask whether it returns, since a part never
// cleans the whole transfer.
fn Plan.tape_in(self, input: [F32]) -> List<F32> {
  if @player is some(player) { player.removed_from(input) } else { input }
}

// The tape's sound for one sample of the output, with its hum still in it.
spec fn Plan.sound(self, input: [F32], at: Int) -> F32 {
  count = @format.channels.count
  sound_at(input, @format.channels, @map, @tape_position(at / count), at % count)
}

spec fn Plan.steadied(self, input: [F32], span: Span) -> [F32] {
  count = @format.channels.count
  range_list(0, span.size() * count).map(at => @sound(input, span.start * count + at))
}
