// The evidence checklist: the sets that would do, and each piece to tick off.
import icons { Icon }
import ../calendar
import ../rules/evidence { Status }
import ../rules/overview { Case }
import ../rules/rulebook { EvidenceSet, Kind, KindId }
import ../store
import ./minutes_done { MinutesDone, TimeLeft }
import ./words { time_span }

pub view Checklist(case: Case) {
  <section class="panel stack" id="checklist">
    <hgroup><h3>"Evidence"</h3><p>"A response needs one of these sets in full."</p></hgroup>
    <ul class="bare sets">
      for at, set in case.reason.sets key at { <SetCard case={case} set={set}/> }
    </ul>
    <ul class="bare">
      for id, kind in store.desk.book.kinds if case.reason.accepts(id) {
        <PieceRow case={case} id={id} kind={kind}/>
      }
      <WritingRow case={case}/>
    </ul>
  </section>
}

view SetCard(case: Case, set: EvidenceSet) {
  evidence = case.dispute.evidence
  is_complete = evidence.missing(set).is_empty()
  is_quickest = evidence.quickest_set(case.reason, store.desk.book) == set

  <li
    class="set"
    class.complete={is_complete}
    class.quickest={is_quickest}
    class.ruled-out={evidence.rules_out(set)}
  >
    <b class="set-state">
      if is_complete {
        "Complete"
      } else if evidence.rules_out(set) {
        "Ruled out"
      } else {
        if is_quickest { "Quickest: " }
        "{time_span(evidence.minutes_to_complete(set, store.desk.book))} to go"
      }
    </b>
    for id in set {
      <span><StatusIcon status={evidence.piece(id).status}/>{store.desk.book.kind(id).name}</span>
    }
  </li>
}

view StatusIcon(status: Status) {
  match status {
    :in_hand(_) => <Icon name={icons.circle_check} class="success"/>
    :missing => <Icon name={icons.circle_dashed} class="muted"/>
    :unavailable => <Icon name={icons.circle_x} class="danger"/>
  }
}

view PieceRow(case: Case, id: KindId, kind: Kind) {
  live piece = case.dispute.evidence.piece(id)
  live is_unavailable = @piece.status == :unavailable

  fn set_status(status: Status) { store.change_case(case.id, :set_status(id, status)) }

  <li class="piece">
    <label>
      <input
        type="checkbox"
        checked={case.dispute.evidence.has(id)}
        on.change={set_status(if checked { :in_hand(calendar.today) } else { :missing })}
      />
      <span class.struck={@is_unavailable}>{kind.name}</span>
    </label>
    if case.dispute.evidence.has(id) {
      <AlreadyHad case={case} id={id} name={kind.name}/>
      <input
        class="reference"
        aria-label="Reference for {kind.name}"
        placeholder="File name or number"
        value={@piece.note}
        on.input={store.change_case(case.id, :annotate(id, value), field: "reference {id}")}
      />
    } else {
      <TimeLeft progress={@piece.progress} estimate={kind.minutes}/>
      if case.turn == :analyst and not @is_unavailable {
        <MinutesDone
          case={case}
          kind={id}
          name={kind.name}
          progress={@piece.progress}
          estimate={kind.minutes}
        />
      }
      <button
        class="small ghost"
        aria-label="Can't get {kind.name}"
        aria-pressed={@is_unavailable}
        on.click={set_status(if @is_unavailable { :missing } else { :unavailable })}
      >
        "Can't get"
      </button>
    }
  </li>
}

view WritingRow(case: Case) {
  round = case.dispute.awaited() else return
  name = "the {round.name}"
  (progress, estimate) = (case.dispute.progress_on(round), case.reason.writing_minutes)

  <li class="piece">
    <span class="name"><Icon name={icons.pen_line}/>"Write {name}"</span>
    <TimeLeft progress={progress} estimate={estimate}/>
    if case.turn == :analyst {
      <MinutesDone case={case} kind={none} name={name} progress={progress} estimate={estimate}/>
    }
  </li>
}

// A tick still counts once its case has been answered or closed, or has another reason. So the
// ones that the checklist doesn't show have their "Already had it" here.
pub view OtherTicks(case: Case) {
  kinds = store.desk.book.kinds.filter(
    (id, _) => case.dispute.evidence.piece(id).is_own_tick_of(calendar.today)
      and not (case.dispute.standing.phase.is_ours and case.reason.accepts(id))
  )

  if kinds.is_empty() { return }
  <section class="panel stack" id="other-ticks">
    <h3>"Ticked today"</h3>
    <ul class="bare">
      for id, kind in kinds {
        <li class="piece">
          <span class="name">{kind.name}</span><AlreadyHad case={case} id={id} name={kind.name}/>
        </li>
      }
    </ul>
  </section>
}

view AlreadyHad(case: Case, id: KindId, name: Str) {
  live piece = case.dispute.evidence.piece(id)

  if @piece.is_own_tick_of(calendar.today) {
    <label class="already-had" data-tip="The tick then uses none of today's time">
      <input
        type="checkbox"
        aria-label="Already had it: {name}"
        checked={@piece.source == :already_had}
        on.change={store.change_case(case.id, :set_already_had(id, checked))}
      />
      "Already had it"
    </label>
  } else if @piece.source == :merchant {
    <small class="muted">"From the merchant"</small>
  }
}
