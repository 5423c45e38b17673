import calls { CallError }
import ./views/board
import ./views/frame { Frame }
import ./views/import_screen
import ./views/ledger_screen
import ./views/rules_screen
import ./views/today

view NotFound(error: CallError) at else in Frame {
  <main class="flow">
    <h1>{error.message}</h1>
    <p><a href="/">"Go to today's work"</a></p>
  </main>
}
