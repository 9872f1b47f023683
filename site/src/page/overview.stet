// The whole episode at a glance: a bar for each subtitle, as tall as it's fast. A click on it is
// only a short cut, since the queue reaches the same subtitles.
import ../explain/faults_in_words { speed_limit, speed_of }
import ../rules/job { Job }
import ./desk

// The drawing is 100 high, and a subtitle that's just on the limit reaches this.
const height_at_limit = 60

type State = sound | open | waived
data Bar { height: Int, state: State }

fn bars(job: Job) -> List<Bar> {
  limit = job.rules.limits.reading_speed.units
  var found = job.subtitles.map(it => {
    height = speed_of(it, job.rules).units * height_at_limit / limit
    Bar { height: height.clamp(8, 100), state: :sound }
  })

  for issue in desk.issues {
    found[issue.index].state = if issue.waiver is none { :open } else { :waived }
  }

  found
}

fn select_nearest(place: Int) {
  nearest = desk.issues.min_by(it => (it.index - place).abs()) else return
  desk.select(nearest.index)
}

pub view Overview(job: Job) {
  live count = job.subtitles.size

  <div class="overview">
    <svg
      viewBox="0 0 {@count} 100"
      preserveAspectRatio="none"
      role="presentation"
      on.click={select_nearest((event.x / event.width * F64(@count)).to_int_clamped(0, @count))}
    >
      for index, bar in bars(job) key index {
        <rect
          class={bar.state.name}
          x="{index}.1"
          width="0.8"
          y={100 - bar.height}
          height={bar.height}
        />
      }
      <line x1="0" x2={@count} y1={100 - height_at_limit} y2={100 - height_at_limit}/>
      if desk.selected is some(issue) {
        <rect class="here" x={issue.index} width="1" y="2" height="98"/>
      }
    </svg>
    <p>"Reading speeds, against the limit of {speed_limit(job.rules)} cps"</p>
  </div>
}
