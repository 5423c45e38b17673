// A history has one step for both the answer and the reply, so this makes sure which is recorded.
import time { Date }
import ./desk { Desk }
import ./dispute { DisputeId }
import ./refusal { Refusal }
import ./standing { Phase }

pub type Sending = answer | reply

table awaited_in(phase: Phase) -> Sending? {
  :received or :gathering                  => :answer
  :escalated                               => :reply
  :answered or :in_arbitration or :decided => none
}

pub fn respond(edit desk: Desk, id: DisputeId, sending: Sending, day: Date, today: Date)
    fails Refusal {
  claim if fails { identical(desk, old desk) }

  // An answer is a case's first response, and a reply is its second.
  claim if succeeds {
    (old desk).disputes.get(id) is some(was)
      and desk.disputes.get(id) is some(now)
      and now.has_recorded(was, :answer, day, desk.book)
      and was.responses_sent() == if sending == :answer { 0 } else { 1 }
  }

  claim if (old desk).disputes.get(id) is some(was) and awaited_in(was.standing.phase) == sending {
    succeeds == (old desk).allows(id, :record(:answer, day), today)
  }

  dispute = desk.disputes.get(id) else fail Refusal.gone
  if awaited_in(dispute.standing.phase) != sending { fail Refusal.case_changed }
  desk.change(id, :record(:answer, day), today)
}
