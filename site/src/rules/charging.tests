import ./case_change { CaseChange }
import ./desk { Desk }
import ./helpers { facts_of, gather_a_set, march, receipt, small_book }
import ./standing { Step }
import ./weighing { weigh }

test "an answer and its reply on one day are each charged once" {
  var desk = Desk(small_book())
  id = desk.add(facts_of(700.00, march(1)), 70, 0, march(1))
  gather_a_set(edit desk, id, march(1))
  desk.change(id, :enter_writing_minutes(12), march(1))
  desk.change(id, :enter_writing_minutes(20), march(2))
  for step in [Step.answer, :escalate] { desk.change(id, :record(step, march(2)), march(2)) }
  expect desk.minutes_spent(march(2)) == 18 and weigh(desk).1?.minutes == 30
  desk.change(id, :enter_writing_minutes(5), march(2))
  expect desk.minutes_spent(march(2)) == 23 and weigh(desk).1?.minutes == 25
  desk.change(id, :record(:answer, march(2)), march(2))
  expect desk.minutes_spent(march(2)) == 48

  // An escalation that's taken back takes its reply's minutes with it, and an answer doesn't.
  desk.change(id, :take_back, march(2))
  expect weigh(desk).1?.minutes == 25
  desk.change(id, :take_back, march(2))
  desk.change(id, :record(:escalate, march(2)), march(2))
  expect weigh(desk).1?.minutes == 30
  for _ in 0..2 { desk.change(id, :take_back, march(2)) }
  expect weigh(desk).1?.minutes == 10
}

test "minutes that are entered for an answer which went out earlier take none of today" {
  var desk = Desk(small_book())
  id = desk.add(facts_of(700.00, march(1)), 70, 0, march(5))
  desk.change(id, :enter_gathering_minutes(receipt, 5), march(5))
  desk.change(id, :enter_writing_minutes(20), march(5))
  gather_a_set(edit desk, id, march(5))
  desk.change(id, :record(:answer, march(2)), march(5))
  expect desk.minutes_spent(march(5)) == 0
}

// The rest of this file is a diary of one case, written from README.md. It starts afresh each
// morning, where the rules keep dates. Its chores are the three pieces, the answer and the reply.
type Slot = Int where 0 <= it <= 2
type Minutes = Int where -1 <= it <= 45

type Deed =
  | tick(Slot)
  | untick(Slot)
  | already_had(Slot, Bool)
  | gather_for(Slot, Minutes)
  | write_for(Minutes)
  | leave_with_merchant
  | stop_waiting
  | answer
  | escalate
  | sleep

data Chore {
  estimate: Int,
  done: Int = 0,
  done_at_dawn: Int = 0,
  is_finished: Bool = false,
  did_it_today: Bool = false,
  had_it: Bool = false,
  has_gone_out: Bool = false,
  went_out_before: Bool = false,
}

fn Chore.left(self) -> Int {
  if @is_finished { 0 } else { @estimate - @done }
}

fn Chore.spent(self) -> Int {
  is_charged = @did_it_today and not @had_it and not @went_out_before
  max(0, @done - @done_at_dawn) + (if is_charged { @estimate - @done } else { 0 })
}

fn change_for(deed: Deed, day: Int) -> CaseChange? {
  today = march(day)
  match deed {
    :tick(at) => :set_status(at + 1, :in_hand(today))
    :untick(at) => :set_status(at + 1, :missing)
    :already_had(at, had_it) => :set_already_had(at + 1, had_it)
    :gather_for(at, minutes) => :enter_gathering_minutes(at + 1, minutes)
    :write_for(minutes) => :enter_writing_minutes(minutes)
    :leave_with_merchant => :record(:ask_merchant(march(day + 2)), today)
    :stop_waiting => :record(:gather, today)
    :answer => :record(:answer, today)
    :escalate => :record(:escalate, today)
    :sleep => none
  }
}

test "the time that's spent and the time that's left agree with a diary" (deeds: List<Deed>) {
  var desk = Desk(small_book())
  id = desk.add(facts_of(700.00, march(1)), 70, 0, march(1))
  var chores = [10, 20, 45, 30, 30].map(estimate => Chore { estimate }), day = 1, response = 3
  for deed in deeds {
    turn = desk.turn_of(desk.disputes[id], march(day))
    var is_taken = true
    if change_for(deed, day) is some(change) {
      desk.change(id, change, march(day)) catch _ { is_taken = false }
    }

    match deed {
      :tick(at) | :untick(at) => if is_taken {
        chores[at].is_finished = deed is :tick(_)
        chores[at].did_it_today = deed is :tick(_) and turn == :analyst
        chores[at].had_it = false
      }
      :already_had(at, had_it) => {
        expect is_taken == chores[at].did_it_today
        if is_taken { chores[at].had_it = had_it }
      }
      :gather_for(at, minutes) => {
        expect is_taken
          == (turn == :analyst
            and not chores[at].is_finished
            and 0 <= minutes < chores[at].estimate)
        if is_taken { chores[at].done = minutes }
      }
      :write_for(minutes) => {
        expect is_taken == (turn == :analyst and 0 <= minutes < 30)
        if is_taken { chores[response].done = minutes }
      }
      :answer => if is_taken {
        for edit chore in chores { chore.has_gone_out = chore.has_gone_out or chore.is_finished }
        chores[response].is_finished = true
        chores[response].did_it_today = true
      }
      :escalate => if is_taken { response = 4 }
      :sleep => if day < 20 {
        day += 1
        for edit chore in chores {
          chore.done_at_dawn = chore.done
          chore.did_it_today = false
          chore.went_out_before = chore.has_gone_out
        }
      }
      :leave_with_merchant | :stop_waiting => {}
    }

    expect desk.minutes_spent(march(day)) == chores.sum(chore => chore.spent())
    if not chores[response].is_finished {
      expect weigh(desk).1?.minutes
        == chores[0].left() + min(chores[1].left(), chores[2].left()) + chores[response].left()
    }
  }
}
