// A short, made-up episode that has one of nearly every fault.
import ../rules/job { Job }
import ../rules/limits { Rules }
import ../rules/presets { Preset }
import ../text/subtitle_file
import ../time/cuts

const subtitle_text: Str = embed "low_water.vtt"
const cut_text: Str = embed "low_water_cuts.txt"

pub fn job() -> Job {
  file = subtitle_file.read(subtitle_text, :pal) catch _ { panic("the sample can't be read") }
  frames = cuts.read(cut_text, :pal) catch _ { panic("the sample's cuts can't be read") }
  Job("Low Water, episode 3", file, Rules {
    rate: :pal,
    limits: Preset.broadcast.limits(:pal),
    cuts: frames,
  })
}
