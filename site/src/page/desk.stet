// The page's state: the job, which is kept in the browser, and where the editor is in it.
import json { Json }
import storage
import ../rules/job { Issue, Job }

data Saved { job: Job? = none }
Saved is Json

live saved = storage.slot("job", Saved {}, area: :unsent)

pub live current = @saved.value.job
pub live issues: List<Issue> = @current?.issues() else []
pub live open_issues = @issues.filter(it => it.waiver is none)
pub live waived_issues = @issues.filter(it => it.waiver is not none)

// The position in the episode that the editor has reached.
var position: Size = 0

// The issue at that position, or else the next open one, going round to the start.
pub live selected: Issue? = @issues.first_where(it => it.index == @position and it.waiver is none)
  else @open_issues.first_where(it => it.index > @position)
  else @open_issues.first()

pub fn select(index: Size) { @position = index }

pub fn begin(take job: Job) {
  @saved.set(Saved { job })
  @position = 0
}

pub fn close() { @saved.set(Saved {}) }
