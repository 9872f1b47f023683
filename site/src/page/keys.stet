// Keyboard shortcuts, so that a long queue can be worked without the mouse.
import widgets/dialog
import widgets/shortcuts { Command }
import ./desk
import ./lanes
import ./monitor
import ./timing

type Action =
  | next
  | previous
  | apply(Int)
  | switch_speakers(Int)
  | play
  | reword
  | set_times
  | cancel_times
  | waive
  | undo
  | redo
  | help

var listener = shortcuts.Listener()

const queue_commands: List<Command<Action>> = [
  Command { id: :next, label: "Next in the queue", keys: "j" },
  Command { id: :previous, label: "Previous in the queue", keys: "k" },
  Command { id: :play, label: "Play it as it is", keys: "p" },
  Command { id: :reword, label: "Shorten the wording", keys: "s" },
  Command { id: :set_times, label: "Set the times", keys: "t" },
  Command { id: :waive, label: "Waive", keys: "w" },
]

const general_commands: List<Command<Action>> = [
  Command { id: :undo, label: "Undo", keys: "mod+z" },
  Command { id: :redo, label: "Redo", keys: "mod+shift+z" },
  Command { id: :help, label: "Show these keys", keys: "?" },
]

fn commands_for(number: Int) -> List<Command<Action>> {
  var found: List<Command<Action>> = [
    Command { id: :apply(number), label: "Apply repair {number}", keys: "{number}" },
  ]
  if lanes.can_switch(number) {
    found.push(Command {
      id: :switch_speakers(number),
      label: "One speaker or two in repair {number}",
      keys: lanes.switch_key(number),
    })
  }

  found
}

live repair_commands = List.filled_by(lanes.numbered_offers.size, i => i + 1).flat_map(commands_for)

live timing_commands: List<Command<Action>> = if timing.is_open {
  [Command { id: :cancel_times, label: "Cancel your timing", keys: "escape" }]
} else {
  []
}

live commands: List<Command<Action>> = match (desk.current, desk.stage) {
  (none, _) => []
  (_, :review) => @repair_commands + queue_commands + @timing_commands + general_commands
  (_, :deliver) => general_commands
}

pub fn press(key: KeyEvent) {
  action = @listener.press(key, @commands) else return

  // A key that's held down mustn't run on through the queue, repairing what nobody has seen.
  if key.repeat and action is not :next | :previous { return }
  open_index = if desk.selected is some(issue) and issue.waiver is none {
    some(issue.index)
  } else {
    none
  }

  match action {
    :next => desk.select_next()
    :previous => desk.select_previous()
    :apply(number) => lanes.apply(:numbered(number))
    :switch_speakers(number) => lanes.switch_speakers(number)
    :play => play_as_it_is()
    :reword => desk.ask(:reword(open_index else return))
    :set_times => timing.open(open_index else return)
    :cancel_times => timing.cancel()
    :waive => desk.ask(:waive(open_index else return))
    :undo => desk.step_back()
    :redo => desk.step_forward()
    :help => desk.ask(:keys)
  }
}

fn play_as_it_is() {
  job = desk.current else return
  issue = desk.selected else return
  monitor.toggle(:as_it_is, lanes.axis(job, issue.index), job.rules.rate)
}

pub view KeysDialog() {
  <dialog.Dialog aria-label="Keys" on.close={desk.dismiss()}>
    <h2>"Keys"</h2>
    <shortcuts.Sheet commands={@commands}/>
    <footer><button on.click={desk.dismiss()}>"Close"</button></footer>
  </dialog.Dialog>
}
