// What a save may and must return, and rules 10 to 12 in NOTES.md as claims about `save`.

part of catalog

// All that a save is given.
pub data Visit { history: List<Entry>, screen: Screen, form: Form, now: Moment }

// Rule 10. A refusal that's dated after the screen, and stands at the save or is dated after that
// too, goes on standing for as long as it would have.
pub proof fn saving_lifts_no_new_refusal(
  catalog: Catalog,
  visit: Visit,
  after: Inquiry,
  lineage: Lineage,
  refusal: Entry,
) {
  require catalog.is_about_box(visit, after) and catalog.lineages[after.topic].has(lineage)
  require visit.history.has(refusal) and refusal.at > visit.screen.at
  require catalog.question(after, lineage).stands(visit.history, refusal)
  require refusal.at > visit.now
    or reasons.as_of(catalog.question(after, lineage), visit.now).stands(visit.history, refusal)

  claim if catalog.save(visit.history, visit.screen, visit.form, visit.now) returns save {
    if is_stored(save.entries, visit.history, after.history) {
      catalog.question(after, lineage).stands(after.history, refusal)
        and if catalog.decide(after.history, after.topic, after.channel, after.now) returns answer {
          answer is :refused(_)
        }
    }
  }

  box = box_of(after)
  catalog.entries_stay_in_their_boxes(visit, box)
  prove if refusal.at <= visit.now {
    catalog.is_newly_off(visit, box)
      and catalog.is_refused_on(visit.history, box.topic, box.channel, visit.now)
  }

  question = catalog.question(after, lineage)
  prove every entry: Entry {
    if catalog.may_save(visit, entry) and question.is_acceptance(entry) { entry.at < refusal.at }
  } by {
    prove catalog.reaches_box(entry, box)
  }

  if catalog.has_stored(visit, after.history) {
    prove question.stands(after.history, refusal)
    prove Person {
      history: after.history,
      channel_path: question.channel_path,
      now: after.now,
      merged_from: catalog.merged_from,
    }.refuses(lineage)

    prove catalog.is_refused_on(after.history, after.topic, after.channel, after.now)
  }
}

// Rule 11. A box that was left alone, and that no stop reaches, keeps its yes or no at every time.
pub proof fn saving_leaves_the_rest(catalog: Catalog, visit: Visit, after: Inquiry) {
  require catalog.is_about_box(visit, after) and not catalog.is_stopped(visit, box_of(after))
  require visit.was_ticked(box_of(after)) == visit.form.ticked.has(box_of(after))

  claim if catalog.save(visit.history, visit.screen, visit.form, visit.now) returns save {
    (every entry in save.entries { not catalog.reaches_box(entry, box_of(after)) })
      and if is_stored(save.entries, visit.history, after.history) {
        if catalog.decide(visit.history, after.topic, after.channel, after.now) returns was {
          if catalog.decide(after.history, after.topic, after.channel, after.now) returns answer {
            answer.is_yes() == was.is_yes()
          }
        }
      }
  }

  box = box_of(after)
  catalog.entries_stay_in_their_boxes(visit, box)
  prove every entry: Entry {
    not (catalog.may_save(visit, entry) and catalog.reaches_box(entry, box))
  }

  if catalog.has_stored(visit, after.history) {
    catalog.strangers_change_nothing(visit.history, after)
  }
}

// The first half of rule 12. What was unticked is off once the entries are stored.
pub proof fn unticking_turns_off(catalog: Catalog, visit: Visit, after: Inquiry) {
  require catalog.is_about_box(visit, after) and after.now == visit.now
  require visit.was_ticked(box_of(after)) and not visit.is_ticked(box_of(after))
  require every entry in visit.history {
    if entry.act is :accept and entry.at == visit.now { catalog.is_current(entry) }
  }

  claim if catalog.save(visit.history, visit.screen, visit.form, visit.now) returns save {
    if is_stored(save.entries, visit.history, after.history) {
      if catalog.decide(after.history, after.topic, after.channel, after.now) returns answer {
        answer is :refused(_)
      }
    }
  }

  box = box_of(after)
  catalog.entries_stay_in_their_boxes(visit, box)
  catalog.own_refusal_withstands(visit.history, box, visit.now)
  prove every entry: Entry {
    if catalog.may_save(visit, entry) and catalog.reaches_box(entry, box) { entry.act is :refuse }
  }

  prove every refusal in after.history {
    if catalog.has_stored(visit, after.history)
        and refusal.at == visit.now
        and catalog.withstands(refusal, visit.history, box) {
      catalog.is_refused_on(after.history, after.topic, after.channel, after.now)
    }
  } by {
    catalog.withstanding_refuses(refusal, visit.history, after)
  }
}

// Whether a question is about a box, and a save is dated after the last move or drop.
spec fn Catalog.is_about_box(self, visit: Visit, asked: Inquiry) -> Bool {
  @has_leaves(asked)
    and @has_box(box_of(asked))
    and @lineages.has(asked.topic)
    and not is_by(visit.now, @last_change)
}

// Whether a history is an earlier one with some entries added, in any order.
spec fn is_stored(entries: [Entry], before: [Entry], after: [Entry]) -> Bool {
  every entry: Entry {
    after.has(entry) == (before.has(entry) or entries.has(entry))
  }
}

spec fn Catalog.has_stored(self, visit: Visit, after: [Entry]) -> Bool {
  (every entry in visit.history { after.has(entry) })
    and every entry in after { visit.history.has(entry) or @may_save(visit, entry) }
}

spec fn box_of(asked: Inquiry) -> Scope { Scope { topic: asked.topic, channel: asked.channel } }

spec fn scope_of(entry: Entry) -> Scope { Scope { topic: entry.topic, channel: entry.channel } }

spec fn Catalog.has_box(self, box: Scope) -> Bool {
  @topics.is_leaf_of(box.topic, root) and @channels.is_leaf_of(box.channel, root)
}

spec fn Visit.was_ticked(self, box: Scope) -> Bool {
  opaque
  any each in @screen.boxes {
    each.scope == box and each.decision is not :refused(_) | :off_by_default
  }
}

spec fn Visit.is_ticked(self, box: Scope) -> Bool {
  @form.ticked.has(box) and not @form.stops.has(box)
}

spec fn Catalog.reaches_box(self, entry: Entry, box: Scope) -> Bool {
  opaque
  @channels.is_within(box.channel, entry.channel)
    and @lineages.get(box.topic) is some(lineages)
    and any lineage in lineages { lineage.depth(entry) is not none }
}

spec fn Catalog.is_stopped(self, visit: Visit, box: Scope) -> Bool {
  opaque
  any stop in visit.form.stops { @reaches_box(stop.entry(:refuse, visit.now), box) }
}

// Whether a stop reaches a box, and nothing in the history is an exception to it.
spec fn Catalog.is_turned_off_by_stop(self, visit: Visit, box: Scope) -> Bool {
  opaque
  any stop in visit.form.stops {
    @withstands(stop.entry(:refuse, visit.now), visit.history, box)
  }
}

// Whether a refusal stands against a box at its own date, whatever else has been refused.
spec fn Catalog.withstands(self, refusal: Entry, history: [Entry], box: Scope) -> Bool {
  opaque
  @channels.has(box.channel)
    and @lineages.get(box.topic) is some(lineages)
    and any lineage in lineages {
      question = Question {
        lineage,
        channel_path: @channels.path(box.channel),
        now: refusal.at,
        merged_from: @merged_from,
      }

      question.is_refusal(refusal) and every entry in history {
        not (question.is_acceptance(entry) and question.overrides([refusal], entry, refusal))
      }
    }
}

// Whether a box is due an acceptance, unless that's held back.
spec fn Catalog.is_asked_for(self, visit: Visit, box: Scope) -> Bool {
  @has_box(box) and visit.is_ticked(box) and (not visit.was_ticked(box) or @is_stopped(visit, box))
}

// Whether a box that's unticked at the save's time counts as turned off since the screen.
spec fn Catalog.is_newly_off(self, visit: Visit, box: Scope) -> Bool {
  opaque
  visit.was_ticked(box) or any entry in visit.history {
    entry.act is :refuse and visit.screen.at < entry.at <= visit.now and @reaches_box(entry, box)
  }
}

spec fn Catalog.may_save(self, visit: Visit, entry: Entry) -> Bool {
  opaque
  box = scope_of(entry)
  entry.at == visit.now and match entry.act {
    :refuse => visit.form.stops.has(box)
      or (@has_box(box) and visit.was_ticked(box) and not visit.is_ticked(box))
    :accept => @is_asked_for(visit, box)
      and not (@is_newly_off(visit, box)
        and @is_refused_on(visit.history, box.topic, box.channel, visit.now))
    else => false
  }
}

spec fn Catalog.may_hold_back(self, visit: Visit, box: Scope) -> Bool {
  opaque
  @is_asked_for(visit, box)
    and @is_newly_off(visit, box)
    and (@is_refused_on(visit.history, box.topic, box.channel, visit.now)
      or @leaf_explains(:off_by_default, visit.history, box.topic, box.channel, visit.now))
}

spec fn Saving.is_of(self, visit: Visit) -> Bool {
  opaque
  @history == visit.history
    and @now == visit.now
    and (every box: Scope { @shown.has(box) == visit.was_ticked(box) })
    and (every box: Scope { @ticked.has(box) == visit.is_ticked(box) })
    and (every stop in visit.form.stops { @stops.has(stop.entry(:refuse, @now)) })
    and (every entry in @stops {
      visit.form.stops.has(scope_of(entry)) and entry == scope_of(entry).entry(:refuse, @now)
    })
    and (every entry: Entry {
      @this_instant.has(entry)
        == (@stops.has(entry)
          or (@history.has(entry) and entry.act is :accept and entry.at == @now))
    })
    and every entry: Entry {
      @recent.has(entry)
        == (@history.has(entry) and entry.act is :refuse and visit.screen.at < entry.at <= @now)
    }
}

spec fn Catalog.is_outcome(self, outcome: Outcome, visit: Visit, box: Scope) -> Bool {
  opaque
  match outcome {
    :refused => @may_save(visit, box.entry(:refuse, visit.now)) and not visit.is_ticked(box)
    :accepted => @may_save(visit, box.entry(:accept, visit.now)) and visit.is_ticked(box)
    :held_back => @may_hold_back(visit, box) and visit.is_ticked(box)
    :no_entry => not @is_asked_for(visit, box)
      and if visit.was_ticked(box) and not visit.is_ticked(box) {
        @is_turned_off_by_stop(visit, box)
      }
  }
}

// Only an acceptance of a stop's own instant can be an exception to it.
proof fn Catalog.this_instant_decides(self, saving: Saving, visit: Visit, box: Scope) {
  require saving.is_of(visit)

  claim if @is_refused_on(saving.this_instant, box.topic, box.channel, visit.now) {
    @is_turned_off_by_stop(visit, box)
  }

  if not @is_refused_on(saving.this_instant, box.topic, box.channel, visit.now) { return }
  person = Person {
    history: saving.this_instant,
    channel_path: @channels.path(box.channel),
    now: visit.now,
    merged_from: @merged_from,
  }

  lineage = @lineages[box.topic].first_where(each => person.refuses(each)) else return
  question = person.question(lineage)
  stop =
    saving.this_instant.first_where(each => question.stands(saving.this_instant, each)) else return
  prove saving.stops.has(stop) and stop.at == visit.now
  prove every entry in visit.history {
    not (question.is_acceptance(entry) and question.overrides([stop], entry, stop))
  }

  prove @withstands(stop, visit.history, box)
  prove visit.form.stops.has(scope_of(stop)) and stop == scope_of(stop).entry(:refuse, visit.now)
}

// Apart from the stops, a save's entries each reach only the box that they name.
proof fn Catalog.entries_stay_in_their_boxes(self, visit: Visit, box: Scope) {
  require @is_sound() and @has_box(box) and not is_by(visit.now, @last_change)

  claim every entry: Entry {
    if @may_save(visit, entry) and @reaches_box(entry, box) {
      (entry.act is :refuse and visit.form.stops.has(scope_of(entry))) or scope_of(entry) == box
    }
  } by {
    if @has_box(scope_of(entry)) {
      prove every lineage in @lineages[box.topic] {
        if lineage.depth(entry) is not none { @topics.is_within(box.topic, entry.topic) }
      } by {
        follows_the_tree(self, lineage, box.topic, entry)
      }
    }
  }
}

proof fn Catalog.strangers_change_nothing(self, before: [Entry], after: Inquiry) {
  require @channels.has(after.channel) and @lineages.has(after.topic)
  require every entry in before { after.history.has(entry) }
  require every entry in after.history {
    before.has(entry) or not @reaches_box(entry, box_of(after))
  }

  claim @gets_yes(after.history, after.topic, after.channel, after.now)
    == @gets_yes(before, after.topic, after.channel, after.now)

  prove every lineage in @lineages[after.topic] {
    reasons.is_yes(@question(after, lineage), after.history)
      == reasons.is_yes(@question(after, lineage), before)
  } by {
    reasons.strangers_change_nothing(@question(after, lineage), before, after.history)
  }
}

// Nothing that's still in the trees is narrower than a box.
proof fn Catalog.own_refusal_withstands(self, history: [Entry], box: Scope, now: Moment) {
  require @is_sound()
    and @has_box(box)
    and @lineages.has(box.topic)
    and not is_by(now, @last_change)
  require every entry in history {
    if entry.act is :accept and entry.at == now { @is_current(entry) }
  }

  claim @withstands(box.entry(:refuse, now), history, box)

  @topics.is_ordered()
  @channels.is_ordered()
  @channels.is_linear(box.channel)
  refusal = box.entry(:refuse, now)
  lineage = @lineages[box.topic].first_where(each => each.was_always_in(box.topic)) else return
  follows_the_tree(self, lineage, box.topic, refusal)
}

proof fn Catalog.withstanding_refuses(self, refusal: Entry, before: [Entry], after: Inquiry) {
  require @withstands(refusal, before, box_of(after))
    and after.history.has(refusal)
    and refusal.at == after.now
  require every entry in after.history {
    before.has(entry) or entry.act is :refuse or not @reaches_box(entry, box_of(after))
  }

  claim @is_refused_on(after.history, after.topic, after.channel, after.now)
}
