// The keyboard's shortcuts, and the palette that finds a case or a command.
import router
import widgets/shortcuts { Command }
import ../rules/dispute { DisputeId }
import ../store
import ./dispute_form { DisputeForm }
import ./opened
import ./words { with_reference }

pub type Action =
  | find
  | add_dispute
  | undo
  | redo
  | today
  | board
  | ledger
  | import_notices
  | rules
  | open(DisputeId)

const keyed: List<Command<Action>> = [
  Command { id: :add_dispute, label: "Add a dispute", keys: "n" },
  Command { id: :today, label: "Go to today's work", keys: "g t" },
  Command { id: :board, label: "Go to the board", keys: "g b" },
  Command { id: :ledger, label: "Go to the ledger", keys: "g l" },
  Command { id: :import_notices, label: "Import notices", keys: "g i" },
  Command { id: :rules, label: "Go to the rules", keys: "g r" },
  Command { id: :undo, label: "Undo", keys: "mod+z" },
  Command { id: :redo, label: "Redo", keys: "mod+shift+z" },
  Command { id: :find, label: "Find a case or a command", keys: "mod+k" },
]

var listener = shortcuts.Listener()
var is_finding = false
var is_adding = false

pub fn press(event: KeyEvent) {
  if @listener.press(event, keyed) is some(chosen) { run(chosen) }
}

pub fn run(chosen: Action) {
  match chosen {
    :find => @is_finding = true
    :add_dispute => @is_adding = true
    :undo => store.undo()
    :redo => store.redo()
    :today => router.push("/")
    :board => router.push("/board")
    :ledger => router.push("/ledger")
    :import_notices => router.push("/import")
    :rules => router.push("/rules")
    :open(id) => opened.open(id)
  }
}

// Draws whatever a command has opened.
pub view CommandDialogs() {
  if @is_finding {
    <shortcuts.Palette
      commands={palette_entries()}
      on.run={run(value)}
      on.close={@is_finding = false}
    />
  }
  if @is_adding { <DisputeForm on.close={@is_adding = false}/> }
}

fn palette_entries() -> List<Command<Action>> {
  cases = store.cases.map(case => {
    facts = case.dispute.facts
    Command {
      id: Action.open(case.id),
      label: with_reference("#{case.id} · {facts.merchant} · {facts.shopper}", facts),
    }
  })

  keyed.filter(command => command.id != :find) + cases
}
