// The fields that the first screen shares with the dialog for changing the rules later.
import icons { Icon }
import uploads
import ../rules/limits { Limits }
import ../rules/presets { Preset }
import ../time/frames { Rate }

pub view LimitFields(edit limits: Limits, rate: Rate) {
  <div class="limit-fields">
    <div class="segmented" role="group" aria-label="Typical limits">
      for preset in Preset.all {
        <button
          type="button"
          aria-pressed={@limits == preset.limits(rate)}
          on.click={@limits = preset.limits(rate)}
        >
          {preset.label}
        </button>
      }
    </div>
    <div class="limit-grid">
      <Limit
        name="Reading speed"
        unit="characters a second"
        value={edit @limits.reading_speed}
        inputmode="decimal"
      />
      <Limit name="Line length" unit="characters" value={edit @limits.line_length}/>
      <Limit name="Most lines" unit="in a subtitle" value={edit @limits.line_count}/>
      <Limit name="Gap" unit="frames between subtitles" value={edit @limits.gap}/>
      <Limit name="Shortest" unit="frames on screen" value={edit @limits.shortest_frames}/>
      <Limit name="Longest" unit="seconds on screen" value={edit @limits.longest_seconds}/>
      <Limit name="Across a cut" unit="frames on each side" value={edit @limits.cut_clearance}/>
      <Limit name="Near a cut" unit="frames, or 0 for off" value={edit @limits.near_cut}/>
      <Limit name="Shortest pause" unit="frames, or 0 for off" value={edit @limits.shortest_pause}/>
      <Limit name="Repairs may move" unit="frames from the speech" value={edit @limits.drift}/>
    </div>
  </div>
}

view Limit(name: Str, unit: Str, ...input) {
  <label>
    <span class="name">{name}</span>
    <input aria-label={name} required inputmode="numeric" .../>
    <small>{unit}</small>
  </label>
}

// Other text for a box, and the label of the button that puts it there.
pub data Remedy { label: Text, text: Text }

// What's said under a box. A reminder is about where the text came from, and has a line of its own.
// The others say what the page makes of the text, as it's typed.
pub type Remark =
  | reminder(words: Text, remedy: Remedy)
  | hint(Text)
  | understood(Text)
  | doubtful(words: Text, remedy: Remedy?)
  | refused(Text)

const unreadable_file = "That file isn't UTF-8 text. Save it as UTF-8, or paste it here."

// A box to paste into, which also takes a file. The caller keeps the text, and `on.edited` gives it
// the new text whenever she types, opens a file or takes a remedy. `on.opened` gives a file's name.
pub view PasteField(
  name: Str,
  text: Text,
  example: Str,
  remarks: [Remark],
  on.edited: Text,
  on.opened: Text,
) {
  var is_unreadable = false

  live shown: List<Remark> = if @is_unreadable {
    remarks.filter(it => it is :reminder(_, _)) + [Remark.refused(unreadable_file)]
  } else {
    remarks.list()
  }

  action open(files: List<File>) {
    restart if running

    file = files.first() else return
    contents = await Files.read_text(file)
    @is_unreadable = contents is none
    await on.edited(contents else return)
    await on.opened(Files.name(file))
  }

  <uploads.DropZone class="paste-field" on.files={open(value)}>
    <header>
      <h2>{name}</h2>
      <uploads.FileButton
        type="button"
        class="ghost small"
        aria-label="Open a file of {name.lower_ascii()}"
        multiple={false}
        on.files={open(value)}
      >
        <Icon name={icons.folder_open}/>"Open a file"
      </uploads.FileButton>
    </header>
    <textarea
      aria-label={name}
      spellcheck="false"
      placeholder={example}
      value={text}
      on.input={
        @is_unreadable = false
        on.edited(value)
      }
    ></textarea>
    <p class="reading" role="status">
      for position, remark in @shown key position {
        <RemarkText remark={remark} on.remedied={on.edited(value)}/>
      }
    </p>
  </uploads.DropZone>
}

view RemarkText(remark: Remark, on.remedied: Text) {
  match remark {
    :reminder(words, remedy) => <span class="reminder">
      <span class="warning">{words}</span>
      <button type="button" class="small" on.click={on.remedied(remedy.text)}>
        {remedy.label}
      </button>
    </span>
    :hint(words) => <span class="muted">{words}</span>
    :understood(words) => <span class="success">{words}</span>
    :doubtful(words, remedy) => {
      <span class="warning">"{words} "</span>
      if remedy is some(it) {
        <button type="button" class="link" on.click={on.remedied(it.text)}>{it.label}</button>
      }
    }
    :refused(words) => <span class="danger">{words}</span>
  }
}
