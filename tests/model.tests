// Compares the package with a plain model, which replays a history day by day on one pair of
// leaves. A name in the model is a path, so "is beneath" is "starts with".

import consent { Act, Catalog, Entry, Topic }
import ./shop { day }

table Subject | path: Str {
  all         | "/"
  plain       | "/plain/"
  plain_a     | "/plain/a/"
  strict      | "/strict/"
  strict_a    | "/strict/a/"
}

table Way | path: Str {
  all     | "/"
  email   | "/email/"
  phone   | "/phone/"
  sms     | "/phone/sms/"
}

type Day = Int where 0 <= it <= 5
type Deed = accept | refuse | confirm | pause(Day) | resume

data Scope { subject: Subject, way: Way }
data Event { deed: Deed, scope: Scope, on: Day }

fn Scope.is_within(self, other: Scope) -> Bool {
  @subject.path.starts_with(other.subject.path) and @way.path.starts_with(other.way.path)
}

// Plain topics are on by email. Strict ones need a confirmation, which is good for two days.
fn catalog() -> Catalog {
  var made = Catalog.new()
  made.add_channel("email")
  made.add_channel("phone")
  made.add_channel("sms", under: "phone")
  made.add_topic(Topic { name: "plain", on_by_default: ["email"] })
  made.add_topic(Topic { name: "plain_a" }, under: "plain")
  made.add_topic(Topic { name: "strict", on_by_default: ["all"], confirmation: :good_for(48h) })
  made.add_topic(Topic { name: "strict_a" }, under: "strict")
  made
}

fn Event.entry(self) -> Entry {
  act: Act = match @deed {
    :accept => :accept
    :refuse => :refuse
    :confirm => :confirm
    :pause(until) => :pause(day(until))
    :resume => :resume
  }

  Entry { act, topic: @scope.subject.name, channel: @scope.way.name, at: day(@on) }
}

type Person {
  refusals: List<Event> = [],
  acceptances: List<Scope> = [],
  confirmed_on: Day? = none,
  paused_until: Day = 0,
}

fn Person.is_refusing(self) -> Bool {
  @refusals.any(no => not @acceptances.any(yes => yes != no.scope and yes.is_within(no.scope)))
}

fn Person.is_accepting(self) -> Bool { not @acceptances.is_empty() and not @is_refusing() }

fn Person.apply(edit self, event: Event) {
  match event.deed {
    :refuse => {
      @refusals.push(event)
      @acceptances.clear()
      @confirmed_on = none
    }
    :accept => {
      @refusals.retain(no => no.scope != event.scope or no.on == event.on)
      @acceptances.push(event.scope)
    }
    :confirm => if @is_accepting() and event.scope.subject != :all { @confirmed_on = event.on }
    :resume => @paused_until = 0
    :pause(until) => @paused_until = max(@paused_until, until)
  }
}

// The order in which the events of one instant take effect.
table turn(deed: Deed) -> Int {
  :refuse   => 0
  :accept   => 1
  :confirm  => 2
  :resume   => 3
  :pause(_) => 4
}

type Answer = yes | refused | other_no

fn modeled(events: [Event], leaves: Scope, today: Day) -> Answer {
  var person = Person {}
  for event in events.sorted_by(event => (event.on, turn(event.deed))) {
    if event.on <= today and leaves.is_within(event.scope) { person.apply(event) }
  }

  if person.is_refusing() { return :refused }
  is_wanted = if leaves.subject == :strict_a {
    person.is_accepting() and person.confirmed_on is some(on) and today < on + 2
  } else {
    person.is_accepting() or leaves.way == :email
  }

  if is_wanted and today >= person.paused_until { :yes } else { :other_no }
}

fn expect_agreement(shop: Catalog, events: [Event], leaves: Scope, today: Day) {
  history = events.map(event => event.entry())
  decision = shop.decide(history, leaves.subject.name, leaves.way.name, day(today))
  answer: Answer = if decision.is_yes() {
    :yes
  } else if decision is :refused(_) {
    :refused
  } else {
    :other_no
  }

  expect answer == modeled(events, leaves, today)
  if decision.cited() is some(entry) { expect history.has(entry) and entry.at <= day(today) }
  expect decision
    == shop.decide(history.reversed(), leaves.subject.name, leaves.way.name, day(today))
}

test "any history gets the model's answer, in whichever order it's given" (events: List<Event>) {
  shop = catalog()
  for subject in [Subject.plain_a, Subject.strict_a] {
    for way in [Way.email, Way.sms] {
      for today in 0..=5 {
        expect_agreement(shop, events, Scope { subject, way }, today)
      }
    }
  }
}

test "every history of three acceptances, refusals and confirmations gets the model's answer" {
  shop = catalog()
  var events = List<Event>()
  for deed in [Deed.accept, Deed.refuse, Deed.confirm] {
    for subject in [Subject.all, Subject.strict_a] {
      for way in [Way.all, Way.sms] {
        for on in 0..3 {
          events.push(Event { deed, scope: Scope { subject, way }, on })
        }
      }
    }
  }

  leaves = Scope { subject: :strict_a, way: :sms }
  for i, first in events {
    for j, second in events[..i] {
      for third in events[..j] { expect_agreement(shop, [first, second, third], leaves, 2) }
    }
  }
}
