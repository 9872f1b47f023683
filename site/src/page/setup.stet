// The first screen, where the editor pastes an episode and sets the limits.
import icons { Icon }
import ../rules/job { Job }
import ../rules/limits { Rules }
import ../rules/presets { Preset }
import ../sample/sample
import ../time/frames { Rate }
import ./desk
import ./fields { LimitFields, PasteField, Remark, Remedy }
import ./leaving { AskBeforeLeaving }
import ./pasted
import ./teaser { Teaser }

// These outlast the screen, so that coming back to correct the frame rate doesn't mean pasting
// again.
var title = ""
var subtitle_text = ""
var cut_text = ""
var rate = Rate.pal
var chosen_limits = Preset.broadcast.limits(Rate.pal)

live pasted_subtitles = pasted.read_subtitles(@subtitle_text, @rate)
live pasted_cuts = pasted.read_cuts(@cut_text, @rate, @pasted_subtitles.value?.subtitles else [])
live is_ready = @pasted_subtitles.value is not none and @pasted_cuts.value is not none

// The subtitles that the cuts were last used with, for as long as she leaves the cuts alone.
var cuts_used_with: Text? = none
live last_subtitles = @cuts_used_with.map(text => pasted.read_subtitles(text, @rate))

live has_old_cuts = not @cut_text.is_blank()
  and @last_subtitles is some(last)
  and last.value != @pasted_subtitles.value

const old_cuts_reminder = Remark.reminder("These cuts are from the last episode.", Remedy {
  label: "Clear the cuts",
  text: "",
})

live cut_remarks: List<Remark> = if @has_old_cuts {
  [old_cuts_reminder, @pasted_cuts.remark]
} else {
  [@pasted_cuts.remark]
}

live is_touched = @title != ""
  or @subtitle_text != ""
  or @cut_text != ""
  or @chosen_limits != Preset.broadcast.limits(@rate)

fn edit_cuts(text: Str) {
  @cut_text = text
  @cuts_used_with = none
}

fn choose_rate(chosen: Rate) {
  @chosen_limits = presets.carried_over(@chosen_limits, @rate, chosen)
  @rate = chosen
}

fn begin() {
  file = @pasted_subtitles.value else return
  cuts = @pasted_cuts.value else return
  name = if @title.is_blank() { "Untitled episode" } else { @title.trim() }
  @cuts_used_with = @subtitle_text
  desk.begin(Job(name, file, Rules { rate: @rate, limits: @chosen_limits, cuts }))
}

pub view Setup() {
  <main class="setup">
    <section class="hero">
      <div>
        <h1>"Subtitles " <em>"too fast"</em> " to read"</h1>
        <p>
          "Check an episode against the broadcaster's limits, then work down the queue. Each fault comes with repairs that borrow time from its neighbors, respect the cuts and leave your words alone."
        </p>
        <button on.click={desk.begin(sample.job())}>
          <Icon name={icons.clapperboard}/>"Try a sample episode"
        </button>
      </div>
      <Teaser/>
    </section>
    if desk.is_damaged {
      <p class="alert warning" role="alert">
        "The episode that was saved in this browser can't be read, so it has to be pasted again."
      </p>
    }
    <form on.submit={begin()}>
      <PasteField
        name="Subtitles"
        text={@subtitle_text}
        example={"1\n00:00:08,560 --> 00:00:10,160\nSince the tide turned. Six hours."}
        remarks={[@pasted_subtitles.remark]}
        on.edited={@subtitle_text = value}
        on.opened={@title = value.cut_last('.').0}
      />
      <PasteField
        name="Picture cuts"
        text={@cut_text}
        example={"00:00:06:00\n00:00:13:00"}
        remarks={@cut_remarks}
        on.edited={edit_cuts(value)}
      />
      <section class="delivery">
        <h2>"The broadcaster's limits"</h2>
        <LimitFields limits={edit @chosen_limits} rate={@rate}/>
      </section>
      <footer>
        <label>"Title" <input placeholder="Untitled episode" value={edit @title}/></label>
        <label>
          "Frames a second"
          <select value={@rate} on.change={choose_rate(value)}>
            for choice in Rate.all { <option value={choice.name}>{choice.label}</option> }
          </select>
        </label>
        <p class="muted">"Nothing leaves this browser."</p>
        <button class="primary" disabled={not @is_ready}>
          "Find the faults" <Icon name={icons.arrow_right}/>
        </button>
      </footer>
    </form>
    <AskBeforeLeaving is_unsaved={@is_touched}/>
  </main>
}
