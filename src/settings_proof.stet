// What a save may and must return, and rules 10 to 12 in NOTES.md as claims about `save`.

part of catalog

// All that a save is given.
pub data Visit { history: List<Entry>, screen: Screen, form: Form, now: Moment }

spec fn scope_of(entry: Entry) -> Scope { Scope { topic: entry.topic, channel: entry.channel } }

spec fn Catalog.has_box(self, box: Scope) -> Bool {
  @topics.is_leaf_of(box.topic, root) and @channels.is_leaf_of(box.channel, root)
}

spec fn Visit.was_ticked(self, box: Scope) -> Bool {
  opaque
  any each in @screen.boxes {
    each.scope == box and each.decision is not :refused(_) | :off_by_default
  }
}

spec fn Visit.is_ticked(self, box: Scope) -> Bool {
  @form.ticked.has(box) and not @form.stops.has(box)
}

spec fn Catalog.reaches_box(self, entry: Entry, box: Scope) -> Bool {
  opaque
  @channels.is_within(box.channel, entry.channel)
    and @lineages.get(box.topic) is some(lineages)
    and any lineage in lineages { lineage.depth(entry) is not none }
}

spec fn Catalog.is_stopped(self, visit: Visit, box: Scope) -> Bool {
  opaque
  any stop in visit.form.stops { @reaches_box(stop.entry(:refuse, visit.now), box) }
}

// Whether a stop reaches a box, and nothing in the history is an exception to it.
spec fn Catalog.is_turned_off_by_stop(self, visit: Visit, box: Scope) -> Bool {
  opaque
  any stop in visit.form.stops {
    @withstands(stop.entry(:refuse, visit.now), visit.history, box)
  }
}

// Whether a refusal stands against a box at its own date, whatever else has been refused.
spec fn Catalog.withstands(self, refusal: Entry, history: [Entry], box: Scope) -> Bool {
  opaque
  @channels.has(box.channel)
    and @lineages.get(box.topic) is some(lineages)
    and any lineage in lineages {
      question = Question { lineage, channel_path: @channels.path(box.channel), now: refusal.at }
      question.is_refusal(refusal) and every entry in history {
        not (question.is_acceptance(entry) and question.overrides([refusal], entry, refusal))
      }
    }
}

// Whether a box is due an acceptance, unless that's held back.
spec fn Catalog.is_asked_for(self, visit: Visit, box: Scope) -> Bool {
  @has_box(box) and visit.is_ticked(box) and (not visit.was_ticked(box) or @is_stopped(visit, box))
}

// Whether a box that's unticked at the save's time counts as turned off since the screen.
spec fn Catalog.is_newly_off(self, visit: Visit, box: Scope) -> Bool {
  opaque
  visit.was_ticked(box) or any entry in visit.history {
    entry.act is :refuse and visit.screen.at < entry.at <= visit.now and @reaches_box(entry, box)
  }
}

spec fn Catalog.may_save(self, visit: Visit, entry: Entry) -> Bool {
  opaque
  box = scope_of(entry)
  entry.at == visit.now and match entry.act {
    :refuse => visit.form.stops.has(box)
      or (@has_box(box) and visit.was_ticked(box) and not visit.is_ticked(box))
    :accept => @is_asked_for(visit, box)
      and not (@is_newly_off(visit, box)
        and @is_refused_on(visit.history, box.topic, box.channel, visit.now))
    else => false
  }
}

spec fn Catalog.may_hold_back(self, visit: Visit, box: Scope) -> Bool {
  opaque
  @is_asked_for(visit, box)
    and @is_newly_off(visit, box)
    and (@is_refused_on(visit.history, box.topic, box.channel, visit.now)
      or @leaf_explains(:off_by_default, visit.history, box.topic, box.channel, visit.now))
}

spec fn Saving.is_of(self, visit: Visit) -> Bool {
  opaque
  @history == visit.history
    and @now == visit.now
    and (every box: Scope { @shown.has(box) == visit.was_ticked(box) })
    and (every box: Scope { @ticked.has(box) == visit.is_ticked(box) })
    and (every stop in visit.form.stops { @stops.has(stop.entry(:refuse, @now)) })
    and (every entry in @stops {
      visit.form.stops.has(scope_of(entry)) and entry == scope_of(entry).entry(:refuse, @now)
    })
    and (every entry: Entry {
      @this_instant.has(entry)
        == (@stops.has(entry)
          or (@history.has(entry) and entry.act is :accept and entry.at == @now))
    })
    and every entry: Entry {
      @recent.has(entry)
        == (@history.has(entry) and entry.act is :refuse and visit.screen.at < entry.at <= @now)
    }
}

spec fn Catalog.is_outcome(self, outcome: Outcome, visit: Visit, box: Scope) -> Bool {
  opaque
  match outcome {
    :refused => @may_save(visit, box.entry(:refuse, visit.now)) and not visit.is_ticked(box)
    :accepted => @may_save(visit, box.entry(:accept, visit.now)) and visit.is_ticked(box)
    :held_back => @may_hold_back(visit, box) and visit.is_ticked(box)
    :no_entry => not @is_asked_for(visit, box)
      and if visit.was_ticked(box) and not visit.is_ticked(box) {
        @is_turned_off_by_stop(visit, box)
      }
  }
}

// Only an acceptance of a stop's own instant can be an exception to it.
proof fn Catalog.this_instant_decides(self, saving: Saving, visit: Visit, box: Scope) {
  require saving.is_of(visit)

  claim if @is_refused_on(saving.this_instant, box.topic, box.channel, visit.now) {
    @is_turned_off_by_stop(visit, box)
  }

  if not @is_refused_on(saving.this_instant, box.topic, box.channel, visit.now) { return }
  person = Person {
    history: saving.this_instant,
    channel_path: @channels.path(box.channel),
    now: visit.now,
  }

  lineage = @lineages[box.topic].first_where(each => person.refuses(each)) else return
  question = person.question(lineage)
  stop =
    saving.this_instant.first_where(each => question.stands(saving.this_instant, each)) else return
  prove saving.stops.has(stop) and stop.at == visit.now
  prove every entry in visit.history {
    not (question.is_acceptance(entry) and question.overrides([stop], entry, stop))
  }

  prove @withstands(stop, visit.history, box)
  prove visit.form.stops.has(scope_of(stop)) and stop == scope_of(stop).entry(:refuse, visit.now)
}
