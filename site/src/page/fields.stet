// The fields that the first screen shares with the dialog for changing the rules later.
import icons { Icon }
import uploads
import ../rules/limits { Limits }
import ../rules/presets { Preset }
import ../time/frames { Rate }

pub view LimitFields(edit limits: Limits, rate: Rate) {
  <div class="limit-fields">
    <div class="segmented" role="group" aria-label="Typical limits">
      for preset in Preset.all {
        <button
          type="button"
          aria-pressed={@limits == preset.limits(rate)}
          on.click={@limits = preset.limits(rate)}
        >
          {preset.label}
        </button>
      }
    </div>
    <div class="limit-grid">
      <Limit
        name="Reading speed"
        unit="characters a second"
        value={edit @limits.reading_speed}
        inputmode="decimal"
      />
      <Limit name="Line length" unit="characters" value={edit @limits.line_length}/>
      <Limit name="Most lines" unit="in a subtitle" value={edit @limits.line_count}/>
      <Limit name="Gap" unit="frames between subtitles" value={edit @limits.gap}/>
      <Limit name="Shortest" unit="frames on screen" value={edit @limits.shortest_frames}/>
      <Limit name="Longest" unit="seconds on screen" value={edit @limits.longest_seconds}/>
      <Limit name="Across a cut" unit="frames on each side" value={edit @limits.cut_clearance}/>
      <Limit name="Near a cut" unit="frames, or 0 for off" value={edit @limits.near_cut}/>
      <Limit name="Shortest pause" unit="frames, or 0 for off" value={edit @limits.shortest_pause}/>
      <Limit name="Repairs may move" unit="frames from the speech" value={edit @limits.drift}/>
    </div>
  </div>
}

view Limit(name: Str, unit: Str, ...input) {
  <label>
    <span class="name">{name}</span>
    <input aria-label={name} required inputmode="numeric" .../>
    <small>{unit}</small>
  </label>
}

// What a field makes of its text, as it's typed. A remedy is the text as it was probably meant.
pub type Reading =
  | hint(Text)
  | understood(Text)
  | doubtful(words: Text, remedy: Text?)
  | refused(Text)

// A box to paste into, which also takes a file. `on.opened` gives the file's name, and `on.edited`
// hears whenever she changes or replaces the text. `children` go above the reading.
pub view PasteField(
  name: Str,
  edit text: Text,
  example: Str,
  reading: Reading,
  children: view(),
  on.opened: Text,
  on.edited,
) {
  var is_unreadable = false

  action open(files: List<File>) {
    restart if running

    file = files.first() else return
    contents = await Files.read_text(file)
    @is_unreadable = contents is none
    @text = contents else return
    await on.edited()
    await on.opened(Files.name(file))
  }

  <uploads.DropZone class="paste-field" on.files={open(value)}>
    <header>
      <h2>{name}</h2>
      <uploads.FileButton
        type="button"
        class="ghost small"
        aria-label="Open a file of {name.lower_ascii()}"
        multiple={false}
        on.files={open(value)}
      >
        <Icon name={icons.folder_open}/>"Open a file"
      </uploads.FileButton>
    </header>
    <textarea
      aria-label={name}
      spellcheck="false"
      placeholder={example}
      value={edit @text}
      on.input={
        @is_unreadable = false
        on.edited()
      }
    ></textarea>
    <p class="reading" role="status">
      children()
      if @is_unreadable {
        <span class="danger">
          "That file isn't UTF-8 text. Save it as UTF-8, or paste it here."
        </span>
      } else {
        match reading {
          :hint(words) => <span class="muted">{words}</span>
          :understood(words) => <span class="success">{words}</span>
          :doubtful(words, remedy) => {
            <span class="warning">"{words} "</span>
            if remedy is some(mended) {
              <button
                type="button"
                class="link"
                on.click={
                  @text = mended
                  on.edited()
                }
              >
                "Line up the hours"
              </button>
            }
          }
          :refused(words) => <span class="danger">{words}</span>
        }
      }
    </p>
  </uploads.DropZone>
}
