// The evidence that a case has, what it still lacks, and the response that can be made of it.
import json { Json }
import time { Date }
import ./progress { Progress }
import ./refusal { Refusal }
import ./rulebook { Effort, EvidenceSet, KindId, Reason, Rulebook }

pub type Status = missing | in_hand(filed: Date) | unavailable

// How a piece came to be in hand. Only one that the analyst gathered takes any of the day.
pub type Source = gathered | merchant | already_had

// `note` says where to find it, such as a file's name or a tracking number.
pub data Piece {
  status: Status = :missing,
  note: Text = "",
  source: Source = :gathered,
  progress: Progress = Progress {},
}

// A browser's storage is small.
pub Piece is Json { omits_defaults = true }

// Whether the analyst may say, or take back, "Already had it". The merchant's pieces are always
// free.
pub fn Piece.is_own_tick_of(self, day: Date) -> Bool {
  @status == :in_hand(day) and @source != :merchant
}

pub fn Piece.excused_on(self, day: Date) -> Piece {
  claim result.status == @status and result.note == @note and result.progress.done == @progress.done

  Piece {
    ..self,
    source: if @is_own_tick_of(day) { :already_had } else { @source },
    progress: @progress.excused_on(day),
  }
}

pub data Evidence { pieces: Map<KindId, Piece> = Map() }

pub Evidence is Json

pub fn Evidence.piece(self, kind: KindId) -> Piece { @pieces.get(kind) else Piece {} }

pub fn Evidence.has(self, kind: KindId) -> Bool {
  claim result == (@pieces.get(kind) is some(piece) and piece.status is :in_hand(_))

  @piece(kind).status is :in_hand(_)
}

pub fn Evidence.set_status(edit self, kind: KindId, status: Status, source: Source = :gathered) {
  claim @is_with_piece(old self, kind, Piece { ..old @piece(kind), status, source })

  edit piece = @pieces.get_or_insert(kind, Piece {})
  piece.status = status
  piece.source = source
}

pub fn Evidence.set_already_had(edit self, kind: KindId, had_it: Bool, today: Date) {
  if not @piece(kind).is_own_tick_of(today) { fail Refusal.not_ticked_today }
  @set_status(kind, :in_hand(today), source: if had_it { :already_had } else { :gathered })
}

pub fn Evidence.annotate(edit self, kind: KindId, note: Str) {
  claim @is_with_piece(old self, kind, Piece { ..old @piece(kind), note })

  @pieces.get_or_insert(kind, Piece {}).note = note
}

pub fn Evidence.excuse_work_of(edit self, day: Date) {
  claim @has_excused(old self, day)

  for _, edit piece in @pieces { piece = piece.excused_on(day) }
}

pub spec fn Evidence.has_excused(self, before: Evidence, day: Date) -> Bool {
  (every kind, _ in @pieces { before.pieces.has(kind) })
    and (every kind, piece in before.pieces { @pieces.get(kind) == piece.excused_on(day) })
    and every kind: KindId { @piece(kind) == before.piece(kind).excused_on(day) }
}

pub fn Evidence.enter_minutes(
  edit self,
  kind: KindId,
  minutes: Int,
  estimate: Effort,
  today: Date,
) {
  claim succeeds == (old @piece(kind).status == :missing and 0 <= minutes < estimate)
  claim if succeeds {
    @has_entered(old self, kind, minutes, today)
  } else {
    identical(self, old self)
  }

  // Minutes done never put a piece in hand.
  claim every other: KindId { @has(other) == old @has(other) }

  if @piece(kind).status != :missing { fail Refusal.not_missing }
  var progress = @piece(kind).progress
  progress.enter(minutes, estimate, today)
  @pieces.get_or_insert(kind, Piece {}).progress = progress
}

pub spec fn Evidence.has_entered(
  self,
  before: Evidence,
  kind: KindId,
  minutes: Int,
  today: Date,
) -> Bool {
  progress = @piece(kind).progress
  progress.has_entered(before.piece(kind).progress, minutes, today)
    and @is_with_piece(before, kind, Piece { ..before.piece(kind), progress })
}

pub spec fn Evidence.is_with_piece(self, before: Evidence, kind: KindId, piece: Piece) -> Bool {
  @piece(kind) == piece
    and every other: KindId { other == kind or @piece(other) == before.piece(other) }
}

pub fn Evidence.missing(self, set: EvidenceSet) -> List<KindId> {
  set.filter(kind => not @has(kind))
}

pub fn Evidence.minutes_to_complete(self, set: EvidenceSet, book: Rulebook) -> Int {
  claim result == @time_to_find(set, book)

  @missing(set).sum(kind => @piece(kind).progress.left_of(book.kind(kind).minutes))
}

// Each piece that isn't in hand takes its estimate less the minutes done, and at least a minute.
pub spec fn Evidence.time_to_find(self, kinds: [KindId], book: Rulebook) -> Int {
  kinds.sum(id => if not @has(id) and book.kinds.get(id) is some(kind) {
    max(1, kind.minutes - @piece(id).progress.done)
  } else {
    0
  })
}

pub fn Evidence.rules_out(self, set: EvidenceSet) -> Bool {
  set.any(kind => @piece(kind).status == :unavailable)
}

pub fn Evidence.is_enough_for(self, reason: Reason) -> Bool {
  reason.sets.any(set => set.all(kind => @has(kind)))
}

// Returns the set that's nearest to complete, by time, or none if every set is ruled out.
pub fn Evidence.quickest_set(self, reason: Reason, book: Rulebook) -> EvidenceSet? {
  claim (result is none) == every set in reason.sets { @rules_out(set) }
  claim if result is some(quickest) {
    reason.sets.has(quickest) and not @rules_out(quickest) and every set in reason.sets {
      @rules_out(set) or @time_to_find(quickest, book) <= @time_to_find(set, book)
    }
  }

  possible = reason.sets.filter(set => not @rules_out(set))
  possible.min_by(set => @minutes_to_complete(set, book))
}

pub data Exhibit { kind: KindId, name: Text, note: Text }

// What was sent. It's a copy, so it stays true when the rules or the case's evidence change later.
pub type Response { pub readonly exhibits: List<Exhibit> }
  claim @exhibits.size >= 1

pub Response is Json

// A response leads with one complete set, and adds whatever else the reason accepts that's in hand.
pub fn Evidence.assemble(self, reason: Reason, book: Rulebook) -> Response {
  claim succeeds == any set in reason.sets {
    every kind in set { @has(kind) }
  }

  claim if succeeds { result.is_made_of(self, reason, book) }

  set = reason.sets.first_where(set => set.all(kind => @has(kind)))
    else fail Refusal.evidence_incomplete
  extras =
    book.kinds.keys().filter(kind => @has(kind) and reason.accepts(kind) and not set.has(kind))
  exhibits = (set + extras).map(kind => Exhibit {
    kind,
    name: book.kind(kind).name,
    note: @piece(kind).note,
  })

  Response { exhibits }
}

spec fn Response.covers(self, set: [KindId]) -> Bool {
  set.size <= @exhibits.size and every at, kind in set { @exhibits[at].kind == kind }
}

// It leads with a complete set, and has just the acceptable pieces that are in hand, each with its
// name and reference. The sets are spelled out, so that a slip in `Reason.accepts` can't hide here.
pub spec fn Response.is_made_of(self, evidence: Evidence, reason: Reason, book: Rulebook) -> Bool {
  (any set in reason.sets { @covers(set) })
    and (every exhibit in @exhibits {
      evidence.has(exhibit.kind)
        and (any set in reason.sets { set.has(exhibit.kind) })
        and book.kinds.get(exhibit.kind)?.name == exhibit.name
        and exhibit.note == evidence.piece(exhibit.kind).note
    })
    and every kind, _ in book.kinds {
      if evidence.has(kind) and (any set in reason.sets { set.has(kind) }) {
        any exhibit in @exhibits { exhibit.kind == kind }
      }
    }
}
