// Compares the package with a plain model, which replays a history day by day on one pair of
// leaves, and gives the whole answer: its reason and the entries that it cites. A name in the model
// is a path, so "is beneath" is "starts with".

import consent { Act, Catalog, Decision, Entry, Topic }
import ../samples { day }

table Subject | path: Str {
  all         | "/"
  plain       | "/plain/"
  plain_a     | "/plain/a/"
  strict      | "/strict/"
  strict_a    | "/strict/a/"
  once        | "/strict/once/"
  once_a      | "/strict/once/a/"
  daily       | "/strict/once/daily/"
}

table Way | path: Str {
  all     | "/"
  email   | "/email/"
  phone   | "/phone/"
  sms     | "/phone/sms/"
}

type Day = Int where 0 <= it <= 5
type Deed = accept | refuse | confirm | pause(Day) | resume

data Scope { subject: Subject, way: Way }
data Event { deed: Deed, scope: Scope, on: Day }

fn Subject.is_within(self, other: Subject) -> Bool { @path.starts_with(other.path) }

fn Scope.is_within(self, other: Scope) -> Bool {
  @subject.is_within(other.subject) and @way.path.starts_with(other.way.path)
}

// The subjects that require confirmation, broadest first, and for how many days one is good.
const requirements: List<(Subject, Int)> = [(:strict, 2), (:once, 999), (:daily, 1)]

// Plain topics are on by email.
fn catalog() -> Catalog {
  var made = Catalog.new()
  made.add_channel("email")
  made.add_channel("phone")
  made.add_channel("sms", under: "phone")
  made.add_topic(Topic { name: "plain", on_by_default: ["email"] })
  made.add_topic(Topic { name: "plain_a" }, under: "plain")
  made.add_topic(Topic { name: "strict", on_by_default: ["all"], confirmation: :good_for(48h) })
  made.add_topic(Topic { name: "strict_a" }, under: "strict")
  made.add_topic(Topic { name: "once", confirmation: :once }, under: "strict")
  made.add_topic(Topic { name: "once_a" }, under: "once")
  made.add_topic(Topic { name: "daily", confirmation: :good_for(24h) }, under: "once")
  made
}

fn Event.entry(self) -> Entry {
  act: Act = match @deed {
    :accept => :accept
    :refuse => :refuse
    :confirm => :confirm
    :pause(until) => :pause(day(until))
    :resume => :resume
  }

  Entry { act, topic: @scope.subject.name, channel: @scope.way.name, at: day(@on) }
}

// The acceptances and confirmations are those since the last refusal, and the pauses are those
// since the last resume. Each list has its latest event last.
type Person {
  refusals: List<Event> = [],
  withdrawn: List<Event> = [],
  acceptances: List<Event> = [],
  confirmations: List<Event> = [],
  pauses: List<(Day, Event)> = [],
}

fn Event.answers(self, no: Event) -> Bool {
  @scope.is_within(no.scope) and (@scope != no.scope or @on != no.on)
}

fn Person.refusal(self) -> Event? {
  @refusals.last_where(
    no => not @withdrawn.has(no) and not @acceptances.any(yes => yes.answers(no))
  )
}

fn Person.acceptance(self) -> Event? {
  if @refusal() is not none { return none }
  @acceptances.last_where(yes => @refusals.is_empty() or @refusals.any(no => yes.answers(no)))
}

fn Person.apply(edit self, event: Event) {
  match event.deed {
    :refuse => {
      @refusals.push(event)
      @acceptances.clear()
      @confirmations.clear()
    }
    :accept => {
      @withdrawn.append(@refusals.filter(no => no.scope == event.scope and no.on != event.on))
      @acceptances.push(event)
    }
    :confirm => if @acceptance() is not none { @confirmations.push(event) }
    :resume => @pauses.clear()
    :pause(until) => @pauses.push((until, event))
  }
}

// Returns the answer that the person would get if they had paused nothing.
fn Person.wish(self, leaves: Scope, today: Day) -> Decision {
  if @refusal() is some(no) { return :refused(no.entry()) }
  yes = @acceptance() else {
    is_on = leaves == Scope { subject: :plain_a, way: :email }
    return if is_on { :on_by_default } else { :off_by_default }
  }

  var good = List<Event>(), expired = List<Event>()
  for (subject, days) in requirements {
    if not leaves.subject.is_within(subject) { continue }
    latest = @confirmations.last_where(event => event.scope.subject.is_within(subject))
      else return :unconfirmed(yes.entry())
    if today < latest.on + days { good.push(latest) } else { expired.push(latest) }
  }

  if expired.first() is some(event) { return :expired(event.entry()) }
  if good.last() is some(event) { return :confirmed(yes.entry(), event.entry()) }
  :accepted(yes.entry())
}

// The order in which the events of one instant take effect. Of one kind, the narrowest is last.
table turn(deed: Deed) -> Int {
  :refuse   => 0
  :accept   => 1
  :confirm  => 2
  :resume   => 3
  :pause(_) => 4
}

fn modeled(events: [Event], leaves: Scope, today: Day) -> Decision {
  in_order = events.sorted_by(
    event => (event.on, turn(event.deed), event.scope.subject.path.size, event.scope.way.path.size)
  )

  var person = Person {}
  for event in in_order {
    if event.on <= today and leaves.is_within(event.scope) { person.apply(event) }
  }

  wish = person.wish(leaves, today)
  pauses = person.pauses.sorted_by(((until, _)) => until)
  (until, pause) = pauses.last() else return wish
  if wish.is_yes() and today < until { :paused(pause.entry()) } else { wish }
}

fn expect_agreement(shop: Catalog, events: [Event], leaves: Scope, today: Day) {
  history = events.map(event => event.entry())
  decision = shop.decide(history, leaves.subject.name, leaves.way.name, day(today))
  expect decision == modeled(events, leaves, today)
  if decision.cited() is some(entry) { expect history.has(entry) and entry.at <= day(today) }
  expect decision
    == shop.decide(history.reversed(), leaves.subject.name, leaves.way.name, day(today))
}

test "any history gets the model's answer, in whichever order it's given" (events: List<Event>) {
  shop = catalog()
  for subject in [Subject.plain_a, Subject.strict_a, Subject.once_a, Subject.daily] {
    for way in [Way.email, Way.sms] {
      for today in 0..=5 {
        expect_agreement(shop, events, Scope { subject, way }, today)
      }
    }
  }
}

// Tries every three events of the first three days, and asks about the last subject by SMS.
fn expect_agreement_on_triples(deeds: [Deed], subjects: [Subject], ways: [Way]) {
  shop = catalog()
  var events = List<Event>()
  for deed in deeds {
    for subject in subjects {
      for way in ways {
        for on in 0..3 {
          events.push(Event { deed, scope: Scope { subject, way }, on })
        }
      }
    }
  }

  leaves = Scope { subject: subjects[subjects.size - 1], way: :sms }
  for i, first in events {
    for j, second in events[..i] {
      for third in events[..j] { expect_agreement(shop, [first, second, third], leaves, 2) }
    }
  }
}

test "every history of three acceptances, refusals and confirmations gets the model's answer" {
  expect_agreement_on_triples([:accept, :refuse, :confirm], [:all, :strict_a], [:all, :sms])
}

test "any three acceptances and confirmations of nested requirements get the model's answer" {
  leaf = each(Subject.once_a, Subject.daily)
  expect_agreement_on_triples([:accept, :confirm], [:all, :strict, :once, leaf], [:all])
}

test "every history of three acceptances, pauses and resumes gets the model's answer" {
  deeds: List<Deed> = [:accept, :pause(2), :pause(3), :pause(4), :resume]
  expect_agreement_on_triples(deeds, [:all, :plain_a], [:all])
}
