// Made-up cases for a first visit. They're dated from today, and go through the same rules as any.
import time { Date }
import ../rules/case_change { CaseChange }
import ../rules/desk { Desk }
import ../rules/dispute { DisputeId, Facts, Odds }
import ../rules/ledger { Amount }
import ../rules/standing { Step }
import ./standard_rules { StandardKind, StandardReason, standard_book }

const first_sample_id = 1001

// `age` is how many days ago the case came. Saved desks are compared with these rows, so a row that
// changes makes its saved samples real cases.
table Sample | merchant: Str | shopper: Str | reason: StandardReason | amount: Amount | odds: Odds
    | age: Int {
  lamp     | "Lumen & Oak"       | "Theo Marsh"    | :not_received     | 640.00   | 80 | 58
  flight   | "Kestrel Travel"    | "Ines Duarte"   | :no_credit        | 1_380.00 | 55 | 51
  watch    | "Tick & Tide"       | "Omar Haddad"   | :fraud            | 455.00   | 35 | 47
  piano    | "Brightwell Pianos" | "Greta Lind"    | :not_as_described | 3_200.00 | 60 | 44
  hotel    | "Hotel Marisol"     | "Daniel Okafor" | :no_credit        | 1_860.00 | 70 | 35
  boots    | "Fellside Boots"    | "Maya Chen"     | :not_received     | 238.00   | 85 | 24
  course   | "Parlo Languages"   | "Sam Whitlock"  | :canceled         | 349.00   | 65 | 21
  coffee   | "Ember Coffee Gear" | "Priya Nair"    | :not_received     | 289.00   | 80 | 20
  bike     | "Northgate Cycles"  | "Luis Romero"   | :fraud            | 2_450.00 | 65 | 17
  tickets  | "Encore Tickets"    | "Hana Sato"     | :duplicate        | 412.50   | 90 | 9
  gym      | "Pulse Fitness"     | "Noah Berg"     | :canceled         | 29.99    | 40 | 12
  sofa     | "Alder Furniture"   | "Ruth Adeyemi"  | :not_as_described | 1_740.00 | 55 | 19
  camera   | "Halide Cameras"    | "Felix Novak"   | :not_received     | 1_125.00 | 70 | 8
  drone    | "Skylark Drones"    | "Amara Diallo"  | :fraud            | 899.00   | 45 | 2
  software | "Quillpad"          | "Jonas Weber"   | :canceled         | 576.00   | 60 | 1
  rug      | "Tabriz Rug House"  | "Clara Moretti" | :not_as_described | 980.00   | 50 | 0
}

// Each number is how many days ago the step was taken.
type Event = found(StandardKind) | cannot_get(StandardKind) | asked_merchant(Int) | took(Step, Int)

table story_of(sample: Sample) -> List<Event> {
  :lamp   => [:found(:tracking), :found(:signature), :took(:answer, 50), :took(:decide(640.00), 22)]
  :flight => [:took(:refund(400.00), 51), :found(:refund_record), :found(:receipt), :took(:answer, 42), :took(:decide(780.00), 12)]
  :watch  => [:found(:device_history), :found(:receipt), :took(:answer, 35), :took(:decide(0), 6)]
  :piano  => [:found(:listing), :found(:inspection), :took(:concede(450.00), 36), :took(:answer, 36), :took(:escalate, 15), :took(:answer, 9)]
  :hotel  => [:took(:refund(310.00), 35), :found(:terms), :found(:messages), :took(:answer, 27), :took(:escalate, 8)]
  :boots  => [:found(:tracking), :found(:signature), :took(:answer, 16)]
  :course => [:found(:terms), :found(:usage), :took(:concede(49.00), 5), :took(:answer, 5)]
  :coffee => [:found(:tracking)]
  :bike   => [:found(:receipt), :cannot_get(:secure_check), :found(:address_match)]
  :sofa   => [:took(:refund(240.00), 19), :found(:receipt)]
  :camera => [:found(:tracking), :asked_merchant(1)]
  :tickets or :gym or :drone or :software or :rug => []
}

pub fn sample_desk(today: Date) -> Desk {
  build(today) catch _ { panic("the samples keep the rules") }
}

fn build(today: Date) -> Desk {
  var desk = Desk(standard_book())

  // Someone who first comes on a weekend should still see a plan.
  if desk.hours.minutes_on(today) == 0 { desk.hours.exception = (today, desk.hours.usual[0]) }
  for sample in Sample.all {
    received = days_ago(today, sample.age)
    id = desk.add(sample.facts(received), sample.odds, 0, received)
    for event in story_of(sample) {
      (change, day) = change_for(event, received, today)
      desk.change(id, change, day)
    }
  }

  desk.label_all_as_samples()
  desk
}

fn Sample.facts(self, received: Date) -> Facts {
  Facts { merchant: @merchant, shopper: @shopper, reason: @reason.id(), amount: @amount, received }
}

// Earlier versions left an edited sample listed as one, so these are found by comparing them with
// the table. The day of the first visit wasn't saved, and is the one that most of them agree on.
pub fn edited_samples(desk: Desk) -> List<DisputeId> {
  days = desk.samples.filter_map(id => day_made(desk, id))
  first_visit = days.first_where(day => 2 * days.count(other => other == day) > days.size)
  desk.samples.filter(id => first_visit is none or day_made(desk, id) != first_visit)
}

// Returns none if the case differs from its sample in more than its date.
fn day_made(desk: Desk, id: DisputeId) -> Date? {
  sample = try Sample.all.get(id - first_sample_id)
  facts = (try desk.disputes.get(id)).facts
  if facts != sample.facts(facts.received) { return none }
  facts.received.plus_days(sample.age)
}

fn change_for(event: Event, received: Date, today: Date) -> (CaseChange, Date) {
  match event {
    :found(kind) => (:set_status(kind.id(), :in_hand(received)), received)
    :cannot_get(kind) => (:set_status(kind.id(), :unavailable), received)
    :asked_merchant(age) =>
      (:record(:ask_merchant(days_ago(today, -3)), days_ago(today, age)), today)
    :took(step, age) => (:record(step, days_ago(today, age)), today)
  }
}

fn days_ago(today: Date, days: Int) -> Date {
  today.plus_days(-days) else panic("the clock is far off")
}

test "the samples show every stage and every turn, on any day of the week" {
  today = Date.of(2027, 3, each(1..8)) else panic("that's a date")
  desk = sample_desk(today)
  cases = desk.disputes.values()
  expect edited_samples(desk).is_empty()
  expect Set.of(cases.map(it => it.standing.phase)).size == 6
  expect Set.of(cases.map(it => desk.turn_of(it, today))).size == 5
}
