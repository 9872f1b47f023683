// Draws subtitles and cuts along a stretch of time.
import icons { Icon }
import ../explain/faults_in_words { speed_of }
import ../explain/scene { Block }
import ../rules/limits { Rules }
import ../time/frames { Frame, Span }
import ../time/timecode

const most_ticks = 7

// How far along the axis a frame is, out of 100.
fn percent(frame: Int, axis: Span) -> F64 { F64(frame - axis.start) * 100.0 / F64(axis.duration()) }

// Whole seconds, spaced so that their labels don't collide.
fn ticks(axis: Span, rules: Rules) -> List<Int> {
  second = rules.rate.nominal
  step = second * axis.duration().ceil_div(second * most_ticks)
  var found = List<Int>()

  // The last label needs some room on its right.
  for frame in axis.start.round_up(step)..axis.end - axis.duration() / 10 by step {
    found.push(frame)
  }

  found
}

pub view Ruler(axis: Span, rules: Rules) {
  <div class="ruler" aria-hidden="true">
    for frame in ticks(axis, rules) {
      <span class="tick" style.left="{percent(frame, axis)}%">
        {timecode.write(frame, rules.rate)}
      </span>
    }
    for cut in rules.cuts.filter(it => axis.crosses(it)) {
      <span
        class="scissors"
        style.left="{percent(cut, axis)}%"
        data-tip="Cut at {timecode.write(cut, rules.rate)}"
      >
        <Icon name={icons.scissors}/>
      </span>
    }
  </div>
}

// `trouble` is the frames to mark in red.
pub view Lane(
  label: Str,
  blocks: [Block],
  axis: Span,
  rules: Rules,
  trouble: [Span] = [],
  playhead: Frame? = none,
) {
  <div class="lane" role="img" aria-label={label}>
    for block in blocks { <Tile block={block} axis={axis} rules={rules}/> }
    for block in blocks {
      for i, part in block.gained() key i {
        <Band class="gained" span={part} axis={axis}/>
      }
      for i, part in block.given_up() key i { <Band class="given" span={part} axis={axis}/> }
    }
    for i, part in trouble key i { <Band class="trouble" span={part} axis={axis}/> }
    for cut in rules.cuts.filter(it => axis.crosses(it)) {
      <div class="cut" style.left="{percent(cut, axis)}%"></div>
    }
    if playhead is some(frame) {
      <div class="playhead" style.left="{percent(frame, axis)}%"></div>
    }
  </div>
}

view Tile(block: Block, axis: Span, rules: Rules) {
  it = block.subtitle

  <Band
    class="tile"
    data-role={block.role.name}
    class.faulty={block.is_faulty}
    class.waived={block.is_listed_as_waived}
    span={it.span}
    axis={axis}
  >
    <div class="heading">
      <b>"#{block.label}"</b>
      if block.is_listed_as_waived { <em>"Waived"</em> }
      <span>"{speed_of(it, rules)} cps"</span>
      <span>{speaker_names(block)}</span>
    </div>
    <div class="words">{it.shown(line_break: "\n")}</div>
  </Band>
}

fn speaker_names(block: Block) -> Text {
  block.subtitle.speakers()
    .filter_map(it => if it is :named(name) { copy name } else { none })
    .join(", ")
}

// A box over a span, cut off at the ends of the axis.
view Band(span: Span, axis: Span, children: view(), ...div) {
  left = percent(max(span.start, axis.start), axis)
  right = percent(min(span.end, axis.end), axis)
  if left < right {
    <div ... style.left="{left}%" style.width="{right - left}%">children()</div>
  }
}

pub view Legend() {
  <ul class="legend">
    <li><span class="cut"></span>"Picture cut"</li>
    <li><span class="trouble"></span>"The fault"</li>
    <li><span class="gained"></span>"Time gained"</li>
    <li><span class="given"></span>"Time given up"</li>
    <li><span class="waived"></span>"Waived, so it lends nothing"</li>
    <li>"cps: characters a second"</li>
  </ul>
}
