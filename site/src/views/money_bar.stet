// The five parts of a disputed amount, drawn to scale.
import ../rules/ledger { Part, Totals }
import ./words { money }

pub view MoneyBar(totals: Totals) {
  <div class="money-bar" aria-hidden="true">
    for part in Part.all if totals.amount(part) > 0 {
      <div
        class="part-{part.name}"
        style.width="{F64(totals.amount(part).units) * 100.0 / F64(totals.disputed.units)}%"
      ></div>
    }
  </div>
}

pub view MoneyParts(totals: Totals, is_across: Bool = false) {
  <dl class="parts" class.across={is_across}>
    for part in Part.all {
      <div class="part-{part.name}" class.muted={totals.amount(part) == 0}>
        <dt>{part.label}</dt>
        <dd class="figure">{money(totals.amount(part))}</dd>
      </div>
    }
    <div class="whole">
      <dt>"Disputed"</dt>
      <dd class="figure">{money(totals.disputed)}</dd>
    </div>
  </dl>
}
