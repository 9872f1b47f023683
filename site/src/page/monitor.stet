// Plays a timeline at its real speed, so that the editor can try to read it as a viewer would.
// There's no picture, so a change of color stands in for each cut.
import icons { Icon }
import ../rules/limits { Rules }
import ../text/markup
import ../text/subtitle { Subtitle }
import ../time/frames { Frame, Rate, Span }
import ../time/timecode
import ./lanes { LaneId }

// monitor.css has a backdrop for each.
const backdrops = 4

pub data Playhead { lane: LaneId, frame: Frame }
pub var playhead: Playhead? = none

action play(lane: LaneId, axis: Span, rate: Rate) {
  restart if running

  @playhead = Playhead { lane, frame: axis.start }
  began = await Window.next_frame()
  loop {
    seconds = (await Window.next_frame() - began) / 1000.0
    played = (seconds * F64(rate.frames) / F64(rate.seconds)).to_int_clamped(0, axis.duration())
    if played == axis.duration() { break }
    @playhead = Playhead { lane, frame: axis.start + played }
  }

  @playhead = none
}

pub fn stop() {
  play.stop()
  @playhead = none
}

pub fn toggle(lane: LaneId, axis: Span, rate: Rate) {
  if frame_in(lane) is none { play(lane, axis, rate) } else { stop() }
}

pub fn frame_in(lane: LaneId) -> Frame? {
  if @playhead is some(it) and it.lane == lane { it.frame } else { none }
}

pub view PlayButton(lane: LaneId, axis: Span, rate: Rate, ...button) {
  live verb = if frame_in(lane) is none { "Play" } else { "Stop" }

  <button ... aria-label="{@verb} {lane.phrase()}" on.click={toggle(lane, axis, rate)}>
    <Icon name={if frame_in(lane) is none { icons.play } else { icons.square }}/>
    {@verb}
  </button>
}

pub view Monitor(subtitles: [Subtitle], frame: Frame, caption: Str, rules: Rules) {
  live shot = rules.cuts.count(cut => cut <= frame)

  <figure class="monitor" data-backdrop="{@shot % backdrops}">
    <figcaption><span>{caption}</span><span>{timecode.write(frame, rules.rate)}</span></figcaption>
    <div class="screen">
      for i, it in subtitles.filter(each => each.span.start <= frame < each.span.end) key i {
        for number, line in it.lines key number {
          <p>
            for position, run in markup.runs_of(line) key position {
              <span class.italic={run.tags.any(tag => markup.tag_name(tag) == "i")}>
                {run.shown()}
              </span>
            }
          </p>
        }
      }
    </div>
  </figure>
}
