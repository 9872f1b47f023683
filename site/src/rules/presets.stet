// Typical limits, which stand for the same lengths of time at every frame rate.
import ../time/frames { Rate }
import ./limits { Limits }

const usual = Limits { near_cut: 12, shortest_pause: 12 }

pub table Preset | label: Str   | at_25: Limits {
  broadcast      | "Broadcast"  | usual
  streaming      | "Streaming"  | Limits { ..usual, reading_speed: 20.0, line_length: 42 }
  children       | "Children's" | Limits { ..usual, reading_speed: 13.0, shortest_frames: 30 }
}

pub fn Preset.limits(self, rate: Rate) -> Limits {
  claim lasts_as_long(result.gap, rate, @at_25.gap)
    and lasts_as_long(result.shortest_frames, rate, @at_25.shortest_frames)
    and lasts_as_long(result.cut_clearance, rate, @at_25.cut_clearance)
    and lasts_as_long(result.drift, rate, @at_25.drift)
    and lasts_as_long(result.near_cut, rate, @at_25.near_cut)
    and lasts_as_long(result.shortest_pause, rate, @at_25.shortest_pause)

  Limits {
    ..@at_25,
    gap: converted(@at_25.gap, rate),
    shortest_frames: converted(@at_25.shortest_frames, rate),
    cut_clearance: converted(@at_25.cut_clearance, rate),
    drift: converted(@at_25.drift, rate),
    near_cut: converted(@at_25.near_cut, rate),
    shortest_pause: converted(@at_25.shortest_pause, rate),
  }
}

fn converted(frames_at_25: Int, rate: Rate) -> Int {
  rate.nearest_frame(Rate.pal.milliseconds(frames_at_25))
}

// The two times are within half a frame of each other.
spec fn lasts_as_long(count: Int, rate: Rate, frames_at_25: Int) -> Bool {
  2 * (count * 25 * rate.seconds - frames_at_25 * rate.frames).abs() <= 25 * rate.seconds
}

// Limits that match a preset follow it to a new rate, and any others stay as they are.
pub fn carried_over(limits: Limits, from: Rate, to: Rate) -> Limits {
  Preset.all.first_where(it => it.limits(from) == limits)?.limits(to) else limits
}
