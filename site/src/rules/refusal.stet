// Each way in which the desk can turn a change down, with what it tells the analyst.
pub table Refusal     | message: Str {
  wrong_stage         | "The case isn't at a stage where that can happen."
  no_amount           | "Enter an amount above zero."
  more_than_open      | "That's more than is still open."
  too_early           | "That date is before the case reached this stage."
  evidence_incomplete | "No acceptable set of evidence is complete yet."
  not_ticked_today    | "That's only for a piece that you found and ticked today."
  bad_minutes         | "Enter whole minutes, from 0 to one less than the estimate."
  not_your_turn       | "Minutes can only be entered while it's your turn."
  not_missing         | "Minutes can only be entered on a piece that's still missing."
  kind_in_use         | "A reason still accepts this evidence, so take it out of that reason first."
  gone                | "Something that this needs has been removed, perhaps in another tab."
  changed_elsewhere   | "This was changed in another tab. Cancel, and open it again to see how."
  case_changed        | "This case has changed since you opened this form, so nothing was recorded."
  results_changed     | "The results have changed, so nothing was imported. Check these, and confirm again."
  in_the_future       | "That date hasn't come yet."
  past_deadline       | "The deadline had passed by that date."
  bad_chase_date      | "Chase it after today, and no later than the last working day before it's due."
  bad_due_date        | "A due date has to be 0 to 999 days after the case came, or was escalated."
  already_sent        | "A due date can't change once its response has been recorded."
  already_answered    | "The reason and the date received can't change once the case has been answered."
  history_conflict    | "What's already recorded in the case's history doesn't fit that amount or date."
  reference_in_use    | "Another case has that reference."
  reason_in_use       | "A case has this reason, so it can't be removed."
  blank               | "Fill in every field."
  empty_set           | "Each set needs at least one piece of evidence."
}
