// What the editor takes away: the corrected subtitles, and the list of exceptions.
import browser
import icons { Icon }
import extra/code_view
import extra/data_table
import extra/diff_view
import widgets/tabs
import widgets/toasts
import ../explain/exceptions
import ../rules/job { Job }
import ./desk

table Sheet  | label: Str {
  exceptions | "Exceptions"
  changes    | "What changed"
  file       | "Corrected file"
}

fn file_name(job: Job, ending: Str) -> Text {
  "{job.title.split_in(ascii_set(`/\:*?"<>|`)).map(it => Text(it)).join("-")} {ending}"
}

fn download_subtitles(job: Job) {
  Files.download(File([job.corrected_file()], file_name(job, "corrected.{job.format.extension()}")))
}

fn download_exceptions(job: Job) {
  Files.download(File([exceptions.report(job)], file_name(job, "exceptions.txt")))
}

action copy_subtitles(text: Text) {
  skip if running

  if await Clipboard.write(text) {
    toasts.show("Copied the corrected subtitles.", kind: :success)
  } else {
    toasts.show("This browser wouldn't copy them.", kind: :error)
  }
}

pub view Delivery(job: Job) {
  var sheet = Sheet.exceptions
  live open_count = desk.open_issues.size

  <main class="flow delivery">
    <header>
      <hgroup>
        <h2>
          if @open_count == 0 { "Ready to deliver" } else { "Not ready yet" }
        </h2>
        <p>
          if @open_count == 0 {
            "Every subtitle is within the limits, or waived with a reason."
          } else {
            "{@open_count.with_noun("subtitle is", "subtitles are")} still in the queue. Anything left there is listed as not reviewed."
          }
        </p>
      </hgroup>
      <div class="row">
        <button class="ghost" on.click={copy_subtitles(job.corrected_file())}>
          <Icon name={icons.clipboard_copy}/>"Copy subtitles"
        </button>
        <button on.click={download_exceptions(job)}>
          <Icon name={icons.flag}/>"Download exceptions"
        </button>
        <button class="primary" on.click={download_subtitles(job)}>
          <Icon name={icons.download}/>"Download .{job.format.extension()}"
        </button>
      </div>
    </header>
    <dl class="stats">
      <div><dt>"Subtitles"</dt><dd>"{job.subtitles.size}"</dd></div>
      <div><dt>"Repairs"</dt><dd>"{job.repair_count}"</dd></div>
      <div><dt>"Rewordings"</dt><dd>"{job.rewording_count}"</dd></div>
      <div><dt>"Waived"</dt><dd>"{desk.waived_issues.size}"</dd></div>
      <div><dt>"Not reviewed"</dt><dd class.danger={@open_count > 0}>"{@open_count}"</dd></div>
    </dl>
    <tabs.Tabs
      id="sheets"
      aria-label="Delivery"
      items={Sheet.all}
      selected={@sheet}
      on.select={@sheet = value}
    >
      view label(it) { {it.label} }
    </tabs.Tabs>
    <tabs.Panel id="sheets">
      match @sheet {
        :exceptions => <Exceptions job={job}/>
        :changes => <Changes job={job}/>
        :file => <code_view.Code
          text={job.corrected_file()}
          title={file_name(job, "corrected.{job.format.extension()}")}
        />
      }
    </tabs.Panel>
  </main>
}

view Exceptions(job: Job) {
  live columns = [
    data_table.column("number", "No.", numeric: true),
    data_table.column("starts", "Starts"),
    data_table.column("text", "Subtitle", sortable: false),
    data_table.column("faults", "Faults"),
    data_table.column("reason", "Reason"),
  ]
  live table =
    data_table.table(exceptions.exceptions(job, desk.issues), it => "{it.number}", @columns)

  <data_table.Table table={@table} label="Exceptions" empty="There are no exceptions.">
    view cell(row, field) {
      match field {
        "reason" => <span class="prose" class.danger={row.reason == exceptions.not_reviewed}>
          {row.reason}
        </span>
        "text" | "faults" => <span class="prose">{@table.cell_text(row, field)}</span>
        else => "{@table.cell_text(row, field)}"
      }
    }
  </data_table.Table>
  if desk.issues.size > data_table.Query {}.page_size { <data_table.Footer table={@table}/> }
}

view Changes(job: Job) {
  live now = job.transcript()

  if @now == job.original {
    <p class="empty">"Nothing has been changed."</p>
  } else {
    <diff_view.Diff path={job.title} before={job.original} after={@now}/>
  }
}
