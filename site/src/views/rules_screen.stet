// The rules that the desk works under.
import ./frame { Frame }
import ./reason_table { ReasonTable }

view RulesScreen() at "/rules" in Frame {
  <title>"Rules · Dispute Desk"</title>
  <main class="flow">
    <header>
      <hgroup>
        <h1>"Rules"</h1>
        <p>"These start as examples, so set them to your network's. A change applies to open cases at once."</p>
      </hgroup>
    </header>
    <ReasonTable/>
  </main>
}
