// Shows and saves screens at random, on reorganized catalogs. Each save is compared with a plain
// model that only calls `decide` and the overviews, and is checked against rules 10 to 12.

import consent { Act, Catalog, Decision, Entry, Form, Row, Save, Scope, Screen, Ticks, Topic }
import json
import ../samples { day, said }
import ./plumbing { pick }
import ./steps { Rounds, world_after }

// Days are counted from the screen, which is saved on day 2, so ties are common.
type Offset = Int where -1 <= it <= 3
type Deed = accept | refuse | confirm | pause
type Event { deed: Deed, topic: u8, channel: u8, on: Offset }

// The screen is `early` days before the last reorganization or, if that's negative, after it.
// Events alone seldom make a good confirmation, so a plan may have a day on which health gets one.
type Plan {
  events: List<Event>,
  flips: List<u8>,
  stops: List<(u8, u8)>,
  early: Offset,
  confirmed_on: Offset?,
}

type Visit { catalog: Catalog, history: List<Entry>, screen: Screen, form: Form, now: Moment }

const channels: List<Text> = ["all", "email", "phone", "sms", "push"]

fn Visit.new(rounds: Rounds, plan: Plan) -> Visit {
  world = world_after(rounds)
  var catalog = copy world.catalog
  catalog.add_topic(Topic { name: "health", confirmation: :good_for(24h) })
  names = ["health"] + world.used_names
  shown_on = world.today - plan.early
  var history = world.history + plan.events.map(event => {
    on = shown_on + event.on
    act: Act = match event.deed {
      :accept => :accept
      :refuse => :refuse
      :confirm => :confirm
      :pause => :pause(day(on + 3))
    }

    said(act, pick(names, event.topic), on, pick(channels, event.channel))
  })

  if plan.confirmed_on is some(on) {
    for act in [Act.accept, Act.confirm] { history.push(said(act, "health", shown_on + on)) }
  }

  screen = catalog.show(history, day(shown_on))
  boxes = screen.boxes.reversed()  // Small numbers are the likeliest, and pick health.
  flipped = plan.flips.map(flip => boxes[Int(flip) % boxes.size].scope)
  ticked = flipped.filter(box => not screen.ticked().has(box))
    + screen.ticked().filter(box => not flipped.has(box))
  topics = screen.topics.map(heading => heading.name)
  stops = plan.stops.first_items(3).map(((topic, channel)) => Scope {
    topic: pick(topics, topic),
    channel: pick(channels, channel),
  })

  Visit { catalog, history, screen, form: Form { ticked, stops }, now: day(shown_on + 2) }
}

fn is_ticked(decision: Decision) -> Bool {
  decision.is_yes() or decision is :paused(_) | :unconfirmed(_) | :expired(_)
}

fn entry(act: Act, scope: Scope, at: Moment) -> Entry {
  Entry { act, topic: scope.topic, channel: scope.channel, at }
}

fn Visit.ask(self, history: [Entry], box: Scope, at: Moment) -> Decision {
  @catalog.decide(history, box.topic, box.channel, at)
}

// A refusal reaches a box if it would turn it off by itself.
fn Visit.reaches(self, refusals: [Entry], box: Scope) -> Bool {
  @ask(refusals, box, @now) is :refused(_)
}

fn Visit.stops(self) -> List<Entry> {
  var stops = List<Entry>()
  for stop in @form.stops { stops.push_unique(entry(:refuse, stop, @now)) }
  stops
}

fn Visit.is_on_form(self, box: Scope) -> Bool { @form.ticked.has(box) and not @form.stops.has(box) }

fn Visit.modeled(self) -> Save {
  stops = @stops()
  since = @history.filter(each => each.act is :refuse and each.at > @screen.at)

  // With no other refusal in the history, only a stop can have turned a box off.
  stopped = @history.filter(each => each.act is not :refuse) + stops
  var save = Save { entries: stops }, accepted = List<Scope>()
  for shown in @screen.boxes {
    box = shown.scope
    was_ticked = is_ticked(shown.decision)
    if was_ticked and not @is_on_form(box) and @ask(stopped, box, @now) is not :refused(_) {
      save.entries.push(entry(:refuse, box, @now))
    }

    if not (@is_on_form(box) and (not was_ticked or @reaches(stops, box))) { continue }
    if not is_ticked(@ask(@history, box, @now)) and (was_ticked or @reaches(since, box)) {
      save.held_back.push(box)
    } else {
      save.entries.push(entry(:accept, box, @now))
      accepted.push(box)
    }
  }

  after = @history + save.entries
  save.to_confirm = accepted.filter(box => @ask(after, box, @now) is :unconfirmed(_) | :expired(_))
  save
}

fn Visit.expect_no_harm(self, save: Save) {
  after = @history + save.entries
  for shown in @screen.boxes {
    box = shown.scope
    is_left_alone = shown.is_ticked() == @form.ticked.has(box) and not @reaches(@stops(), box)
    for days in -3..=5 {
      at = @now + 24h * days
      was = @ask(@history, box, at)
      if was is :refused(refusal) and refusal.at > @screen.at {
        expect @ask(after, box, at) is :refused(_)
      }

      if is_left_alone { expect @ask(after, box, at) == was }
    }

    answer = @ask(after, box, @now)
    if shown.is_ticked() and not @is_on_form(box) { expect answer is :refused(_) }
    if @is_on_form(box) and not is_left_alone {
      expect is_ticked(answer) != save.held_back.has(box)
    }
  }
}

test "any save is the model's, and does no harm" (rounds: Rounds, plans: [Plan; 4]) {
  for plan in plans {
    visit = Visit.new(rounds, plan)
    save = visit.catalog.save(visit.history, visit.screen, visit.form, visit.now)
    expect save == visit.modeled()
    visit.expect_no_harm(save)
  }
}

// Returns the leaves that are at or beneath one of an overview's rows.
fn leaves_within(rows: [Row], top: Int) -> List<Text> {
  var leaves = List<Text>()
  for at in top..rows.size {
    if at > top and rows[at].depth <= rows[top].depth { break }
    if (rows.get(at + 1)?.depth else 0) <= rows[at].depth { leaves.push(rows[at].name) }
  }

  leaves
}

test "any screen agrees with the overviews and with `decide`" (rounds: Rounds, plan: Plan) {
  visit = Visit.new(rounds, plan)
  screen = json.decode<Screen>(json.encode(visit.screen))
  expect screen == visit.screen
  topics = visit.catalog.topic_overview([], "all", screen.at)
  ways = visit.catalog.channel_overview([], "all", screen.at)
  for (headings, rows) in [(screen.topics, topics), (screen.channels, ways)] {
    expect headings.map(each => (each.name, each.depth)) == rows.map(row => (row.name, row.depth))
  }

  for i, topic in topics {
    for j, way in ways {
      boxes = leaves_within(topics, i)
        .flat_map(leaf => leaves_within(ways, j).map(channel => Scope { topic: leaf, channel }))

      answers = boxes.map(box => visit.ask(visit.history, box, screen.at))
      if i == 0 and j == 0 {
        expect screen.boxes.map(box => box.scope) == boxes
        expect screen.boxes.map(box => box.decision) == answers
      }

      count = answers.count(is_ticked)
      expect screen.ticks(topic.name, way.name)
        == if count == 0 { Ticks.unticked } else if count == boxes.size { :ticked } else { :mixed }
    }
  }
}
