// The page's state: the job, which is kept in the browser, and where the editor is in it.
import json { Json }
import storage
import extra/undo
import ../rules/job { Issue, Job }
import ../rules/limits { Limits }
import ../search/offers { Offer }
import ../text/subtitle { Line }
import ../time/frames { Frame }

data Saved { job: Job? = none }
Saved is Json

live saved = storage.slot("job", Saved {}, area: :unsent, on.outside_change: follow_other_tab())

// Undo would erase the other tab's work, and an open dialog may now be about the wrong subtitle.
fn follow_other_tab() {
  @history.clear()
  dismiss()
}

pub table Stage | label: Str {
  review        | "Review"
  deliver       | "Deliver"
}

pub var stage = Stage.review

pub fn go_to(next: Stage) { @stage = next }

// The dialog that's open.
pub type Prompt = reword(Size) | waive(Size) | rules | keys
pub var prompt: Prompt? = none

pub fn ask(question: Prompt) { @prompt = question }
pub fn dismiss() { @prompt = none }

pub live current = @saved.value.job
pub live is_damaged = @saved.is_unreadable
pub live is_unsaved = @saved.has_failed
pub live issues: List<Issue> = @current?.issues() else []
pub live open_issues = @issues.filter(it => it.waiver is none)
pub live waived_issues = @issues.filter(it => it.waiver is not none)

// The editor has either picked a subtitle, or is working on from one.
type Cursor = picked(Size) | onward(Size)
var cursor = Cursor.onward(0)

pub live selected: Issue? = match @cursor {
  :picked(index) => copy @issues.first_where(it => it.index == index) else next_open(index)
  :onward(index) => next_open(index)
}

fn next_open(from: Size) -> Issue? {
  copy (@open_issues.first_where(it => it.index >= from) else @open_issues.first())
}

pub fn select(index: Size) { @cursor = :picked(index) }

pub fn select_next() {
  here = @selected?.index else return
  select((next_open(here + 1) else return).index)
}

pub fn select_previous() {
  here = @selected?.index else return
  select(
    (@open_issues.last_where(it => it.index < here) else @open_issues.last() else return).index
  )
}

pub fn begin(take job: Job) {
  @saved.set(Saved { job })
  @history.clear()
  @cursor = :onward(0)
  @stage = :review
}

// Returns false if another tab has changed the job since the editor was asked about it.
pub fn close(asked_about: Job) -> Bool {
  if @current != asked_about { return false }
  @saved.set(Saved {})
  @history.clear()
  true
}

// Undo also goes back to the subtitle that was being looked at.
data Checkpoint { job: Job, cursor: Cursor }
var history = undo.History<Checkpoint>.new(max_steps: 100)

pub live can_undo = @history.can_undo()
pub live can_redo = @history.can_redo()

fn checkpoint() -> Checkpoint? {
  Checkpoint { job: try @current, cursor: :picked(@selected?.index else 0) }
}

fn restore(take point: Checkpoint) {
  @saved.set(Saved { job: point.job })
  @cursor = point.cursor
  dismiss()
}

pub fn step_back() {
  var point = checkpoint() else return
  if @history.undo(edit point) { restore(point) }
}

pub fn step_forward() {
  var point = checkpoint() else return
  if @history.redo(edit point) { restore(point) }
}

// Saves a changed job as one step, and goes on to the first open issue at `next` or after it.
fn commit(take job: Job, next: Size) {
  @history.record(checkpoint() else return)
  restore(Checkpoint { job, cursor: :onward(next) })
}

// The editor's choice of speakers is only saved along with its merge, so one Undo takes back both.
pub fn apply(offer: Offer) -> Bool {
  var job = @current else return false
  if offer.is_switched { job.switch_join(offer.repair.at) }
  if not job.apply(offer.repair) { return false }
  commit(job, offer.repair.at)
  true
}

// Returns how many there were.
pub fn apply_easy_repairs() -> Int {
  var job = @current else return 0
  count = job.apply_easy_repairs()
  if count > 0 { commit(job, 0) }
  count
}

pub fn reword(index: Size, take lines: List<Line>) {
  var job = @current else return
  job.reword(index, lines)
  commit(job, index)
}

pub fn waive(index: Size, reason: Str) {
  var job = @current else return
  job.waive(index, reason)
  commit(job, index)
}

pub fn reopen(index: Size) {
  var job = @current else return
  job.reopen(index)
  commit(job, index)
}

pub fn set_rules(limits: Limits, cuts: [Frame]) {
  var job = @current else return
  if limits == job.rules.limits and cuts == job.rules.cuts { return dismiss() }
  job.set_rules(limits, cuts)
  commit(job, 0)
}
