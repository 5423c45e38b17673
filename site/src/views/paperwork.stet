// What leaves the desk: the checklist that goes with a response, and a request to the merchant.
import icons { Icon }
import widgets/toasts
import ../rules/evidence { Response }
import ../rules/ledger { Ledger, Part }
import ../rules/overview { Case }
import ../rules/weighing { work_for }
import ../store
import ./words { money }

pub view ResponseList(case: Case, response: Response, ledger: Ledger) {
  if case.dispute.facts.reference is some(reference) {
    <small class="muted">"Network reference: {reference.written}"</small>
  }
  <ol class="exhibits">
    for at, exhibit in response.exhibits key at {
      <li>
        {exhibit.name} if not exhibit.note.is_blank() {
          <span class="muted">" · {exhibit.note}"</span>
        }
      </li>
    }
  </ol>
  <CopyButton label="Copy the checklist" text={cover_sheet(case, response, ledger)}/>
}

// The response that would be recorded if the case were answered now.
pub view DraftResponse(case: Case) {
  response = draft(case) else return

  <ResponseList case={case} response={response} ledger={case.dispute.standing.ledger}/>
}

fn draft(case: Case) -> Response? {
  case.dispute.evidence.assemble(case.reason, store.desk.book) catch _ { return none }
}

pub view MerchantRequest(case: Case) {
  work = work_for(case.dispute, store.desk.book) else return
  wanted = work.to_gather.map(id => store.desk.book.kind(id).name)

  <ol class="exhibits">
    for at, name in wanted key at { <li>{name}</li> }
  </ol>
  <CopyButton label="Copy a request for these" text={request(case, wanted)}/>
}

view CopyButton(label: Str, text: Str) {
  action copy_text() {
    skip if running

    if await Clipboard.write(text) {
      toasts.show("Copied.", kind: :success)
    } else {
      toasts.show("This browser wouldn't copy it.", kind: :error)
    }
  }

  <div>
    <button type="button" class="small" on.click={copy_text()}>
      <Icon name={icons.clipboard_copy}/>{label}
    </button>
  </div>
}

fn cover_sheet(case: Case, response: Response, ledger: Ledger) -> Text {
  facts = case.dispute.facts
  var lines: List<Text> = ["Response to dispute #{case.id}"]
  if facts.reference is some(code) { lines.push("Network reference: {code.written}") }
  lines += [
    "Merchant: {facts.merchant}",
    "Shopper: {facts.shopper}",
    "Reason: {case.reason.name}",
    "Disputed: {money(facts.amount)}",
  ]
  for part in Part.all {
    amount = ledger.amount(part)
    if amount > 0 { lines.push("{part.label}: {money(amount)}") }
  }

  lines.push("\nEvidence enclosed:")
  for at, exhibit in response.exhibits {
    reference = if exhibit.note.is_blank() { "" } else { " ({exhibit.note})" }
    lines.push("{at + 1}. {exhibit.name}{reference}")
  }

  lines.join("\n")
}

fn request(case: Case, wanted: [Text]) -> Text {
  facts = case.dispute.facts
  opening = "{facts.shopper} has disputed a payment of {money(facts.amount)} (case #{case.id})."
  "{opening} To answer for you, we need:\n- {wanted.join("\n- ")}"
}
