// The editable table of reasons, with the deadlines, fees and acceptable evidence of each.
import json { Json }
import ./code { Code }
import ./ledger { Amount }
import ./refusal { Refusal }

pub type KindId = Int
pub type ReasonId = Int
pub type Days = Int where 1 <= it <= 999, "Enter from 1 to 999 days."
pub type Effort = Int where 1 <= it <= 1440, "Enter from 1 to 1,440 minutes."

// An empty set would be complete with no evidence at all.
pub type EvidenceSet = List<KindId> where it.size >= 1

// A kind of evidence, with the time that it takes to find and prepare.
pub data Kind { name: Text, minutes: Effort }

pub data Reason {
  name: Text,
  days_to_answer: Days,
  days_to_review: Days,     // How long the other side has, after an answer or a reply.
  days_to_reply: Days,      // How long the analyst has, after an escalation.
  answer_fee: Amount,       // This is paid to answer, win or lose.
  arbitration_fee: Amount,  // This is paid only if an arbitration is lost.
  writing_minutes: Effort,
  sets: List<EvidenceSet>,  // Any one of these is enough.
  codes: List<Code> = [],   // A notice can name the reason by any of these, such as 13.1.
}

// Ids are never used again, so a new kind can't inherit the ticks of one that was removed.
pub type Rulebook {
  pub readonly kinds: Map<KindId, Kind> = Map(),
  pub readonly reasons: Map<ReasonId, Reason> = Map(),
  pub readonly last_id: Int = 0,
}
  // allow(slow-guard): A rulebook has a few dozen reasons, each with a few small sets.
  claim every _, reason in @reasons { reason.uses_only(@kinds) }
  claim every id, _ in @kinds { id <= @last_id }
  claim every id, _ in @reasons { id <= @last_id }
  claim every method { @reuses_no_id_of(old self) }

pub Rulebook is Json {
  version = 2

  // The first version could save an entry whose adding had been undone, and so leave `last_id`
  // below it. That mustn't cost the analyst the whole desk.
  fn upgrade(take old: RulebookV1) -> Rulebook {
    var last_id = old.last_id
    for id, _ in old.kinds { last_id = max(last_id, id) }
    for id, _ in old.reasons { last_id = max(last_id, id) }
    Rulebook { kinds: old.kinds, reasons: old.reasons, last_id }
  }
}

type RulebookV1 {
  kinds: Map<KindId, Kind> = Map(),
  reasons: Map<ReasonId, Reason> = Map(),
  last_id: Int = 0,
}
  // allow(slow-guard): It's as small as a Rulebook.
  claim every _, reason in @reasons { reason.uses_only(@kinds) }

pub RulebookV1 is Json

// Whatever is new has an id above all that were given out before, even to what's been removed.
pub spec fn Rulebook.reuses_no_id_of(self, before: Rulebook) -> Bool {
  @last_id >= before.last_id
    and (every id, _ in @kinds { before.kinds.has(id) or id > before.last_id })
    and (every id, _ in @reasons { before.reasons.has(id) or id > before.last_id })
}

pub fn Rulebook.new() -> Rulebook { Rulebook {} }

pub fn Rulebook.kind(self, id: KindId) -> read Kind {
  @kinds.get(id) else panic("a kind can't be removed while a set has it")
}

pub fn Rulebook.reason(self, id: ReasonId) -> read Reason {
  @reasons.get(id) else panic("a reason can't be removed while a case has it")
}

pub fn Reason.accepts(self, kind: KindId) -> Bool { @sets.any(set => set.has(kind)) }

pub fn Reason.goes_by(self, name: Code) -> Bool {
  Code.read(@name)?.key == name.key or @codes.any(code => code.key == name.key)
}

fn Reason.uses_only(self, kinds: Map<KindId, Kind>) -> Bool {
  @sets.all(set => set.all(kind => kinds.has(kind)))
}

pub fn Rulebook.skip_ids_up_to(edit self, id: Int) { @last_id = max(@last_id, id) }

// Adds the kind if it has no id yet.
pub fn Rulebook.save_kind(edit self, id: KindId?, take kind: Kind) -> ignorable KindId {
  claim fails == (id is some(given) and not old @kinds.has(given))
  claim if fails { identical(self, old self) }
  claim if succeeds {
    result == (id else old @last_id + 1) and @kinds.get(result) == old kind
  }

  claim every other, kept in old @kinds { other == id or @kinds.get(other) == kept }
  claim identical(@reasons, old @reasons)

  if id is some(given) and not @kinds.has(given) { fail Refusal.gone }
  if id is none { @last_id += 1 }
  saved_id = id else @last_id
  @kinds[saved_id] = kind
  saved_id
}

// Adds the reason if it has no id yet.
pub fn Rulebook.save_reason(edit self, id: ReasonId?, take reason: Reason) -> ignorable ReasonId {
  claim fails
    == ((id is some(given) and not old @reasons.has(given)) or not (old reason).uses_only(@kinds))
  claim if fails { identical(self, old self) }
  claim if succeeds {
    result == (id else old @last_id + 1) and @reasons.get(result) == old reason
  }

  claim every other, kept in old @reasons { other == id or @reasons.get(other) == kept }
  claim identical(@kinds, old @kinds)

  if id is some(given) and not @reasons.has(given) { fail Refusal.gone }
  if not reason.uses_only(@kinds) { fail Refusal.gone }
  if id is none { @last_id += 1 }
  saved_id = id else @last_id
  @reasons[saved_id] = reason
  saved_id
}

// Dropping a kind from the sets that have it would quietly make them easier to complete.
pub fn Rulebook.remove_kind(edit self, id: KindId) {
  if @reasons.any((_, reason) => reason.accepts(id)) { fail Refusal.kind_in_use }
  @kinds.retain((other, _) => other != id)
}

pub fn Rulebook.remove_reason(edit self, id: ReasonId) {
  @reasons.retain((other, _) => other != id)
}
