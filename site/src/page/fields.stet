// The fields that the first screen shares with the dialog for changing the rules later.
import icons { Icon }
import uploads
import ../rules/limits { Limits }
import ../rules/presets { Preset }
import ../time/frames { Rate }

pub view LimitFields(edit limits: Limits, rate: Rate) {
  <div class="limit-fields">
    <div class="segmented" role="group" aria-label="Typical limits">
      for preset in Preset.all {
        <button
          type="button"
          aria-pressed={@limits == preset.limits(rate)}
          on.click={@limits = preset.limits(rate)}
        >
          {preset.label}
        </button>
      }
    </div>
    <div class="limit-grid">
      <Limit name="Reading speed" unit="characters a second">
        <input
          aria-label="Reading speed"
          required
          inputmode="decimal"
          value={edit @limits.reading_speed}
        />
      </Limit>
      <Limit name="Line length" unit="characters">
        <input
          aria-label="Line length"
          required
          inputmode="numeric"
          value={edit @limits.line_length}
        />
      </Limit>
      <Limit name="Most lines" unit="in a subtitle">
        <input
          aria-label="Most lines"
          required
          inputmode="numeric"
          value={edit @limits.line_count}
        />
      </Limit>
      <Limit name="Gap" unit="frames between subtitles">
        <input aria-label="Gap" required inputmode="numeric" value={edit @limits.gap}/>
      </Limit>
      <Limit name="Shortest" unit="frames on screen">
        <input
          aria-label="Shortest"
          required
          inputmode="numeric"
          value={edit @limits.shortest_frames}
        />
      </Limit>
      <Limit name="Longest" unit="seconds on screen">
        <input
          aria-label="Longest"
          required
          inputmode="numeric"
          value={edit @limits.longest_seconds}
        />
      </Limit>
      <Limit name="Across a cut" unit="frames on each side">
        <input
          aria-label="Across a cut"
          required
          inputmode="numeric"
          value={edit @limits.cut_clearance}
        />
      </Limit>
      <Limit name="Near a cut" unit="frames, or 0 for off">
        <input aria-label="Near a cut" required inputmode="numeric" value={edit @limits.near_cut}/>
      </Limit>
      <Limit name="Shortest pause" unit="frames, or 0 for off">
        <input
          aria-label="Shortest pause"
          required
          inputmode="numeric"
          value={edit @limits.shortest_pause}
        />
      </Limit>
      <Limit name="Repairs may move" unit="frames from the speech">
        <input
          aria-label="Repairs may move"
          required
          inputmode="numeric"
          value={edit @limits.drift}
        />
      </Limit>
    </div>
  </div>
}

view Limit(name: Str, unit: Str, children: view()) {
  <label><span class="name">{name}</span> children() <small>{unit}</small></label>
}

// What a field makes of its text, as it's typed. A remedy is the text as it was probably meant.
pub type Reading =
  | hint(Text)
  | understood(Text)
  | doubtful(words: Text, remedy: Text?)
  | refused(Text)

// A box to paste into, which also takes a file. `on.opened` gives the file's name, and `on.edited`
// hears whenever she changes or replaces the text. `children` go above the reading.
pub view PasteField(
  name: Str,
  edit text: Text,
  example: Str,
  reading: Reading,
  children: view(),
  on.opened: Text,
  on.edited,
) {
  var is_unreadable = false

  action open(files: List<File>) {
    restart if running

    file = files.first() else return
    contents = await Files.read_text(file)
    @is_unreadable = contents is none
    @text = contents else return
    await on.edited()
    await on.opened(Files.name(file))
  }

  <uploads.DropZone class="paste-field" on.files={open(value)}>
    <header>
      <h2>{name}</h2>
      <uploads.FileButton
        type="button"
        class="ghost small"
        aria-label="Open a file of {name.lower_ascii()}"
        multiple={false}
        on.files={open(value)}
      >
        <Icon name={icons.folder_open}/>"Open a file"
      </uploads.FileButton>
    </header>
    <textarea
      aria-label={name}
      spellcheck="false"
      placeholder={example}
      value={edit @text}
      on.input={
        @is_unreadable = false
        on.edited()
      }
    ></textarea>
    <p class="reading" role="status">
      children()
      if @is_unreadable {
        <span class="danger">
          "That file isn't UTF-8 text. Save it as UTF-8, or paste it here."
        </span>
      } else {
        match reading {
          :hint(words) => <span class="muted">{words}</span>
          :understood(words) => <span class="success">{words}</span>
          :doubtful(words, remedy) => {
            <span class="warning">"{words} "</span>
            if remedy is some(mended) {
              <button
                type="button"
                class="link"
                on.click={
                  @text = mended
                  on.edited()
                }
              >
                "Line up the hours"
              </button>
            }
          }
          :refused(words) => <span class="danger">{words}</span>
        }
      }
    </p>
  </uploads.DropZone>
}
