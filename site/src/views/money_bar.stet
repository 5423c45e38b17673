// The five parts of a disputed amount, drawn to scale.
import ../rules/ledger { Part }
import ../rules/overview { Case, total }
import ./words { money }

pub view MoneyBar(cases: [Case]) {
  disputed = cases.sum(case => case.dispute.facts.amount)

  <div class="money-bar" aria-hidden="true">
    for part in Part.all if total(cases, part) > 0 {
      <div
        class="part-{part.name}"
        style.width="{F64(total(cases, part).units) * 100.0 / F64(disputed.units)}%"
      ></div>
    }
  </div>
}

pub view MoneyParts(cases: [Case], is_across: Bool = false) {
  <dl class="parts" class.across={is_across}>
    for part in Part.all {
      <div class="part-{part.name}" class.muted={total(cases, part) == 0}>
        <dt>{part.label}</dt>
        <dd class="figure">{money(total(cases, part))}</dd>
      </div>
    }
    <div class="whole">
      <dt>"Disputed"</dt>
      <dd class="figure">{money(cases.sum(case => case.dispute.facts.amount))}</dd>
    </div>
  </dl>
}
