// What moves and drops share. Either can leave a branch empty, whose name reaches further from that
// date on, so the two go in one order of dates.

part of catalog

type DatedChange = move | drop

// Fails if a change is dated before the last move or drop. :before_last_move speaks only of moves,
// so it's given when both changes are moves, and no drop shares the last one's date.
fn Catalog.check_date(self, change: DatedChange, at: Moment) fails Problem {
  last = @last_change else return
  if at >= last { return }
  if change is :move and @last_drop != last { fail :before_last_move(last) }
  fail :out_of_order(last)
}

// Retires a topic that has no subtopics left, and passes later refusals and pauses of it on to what
// used to be in it. A branch that it replaced is emptied with it, unless that has another successor
// left. A dropped topic goes the same way, and only its fate differs.
fn Catalog.retire_emptied(edit self, branch: Str, fate: Fate, at: Moment) {
  proved require @last_change == at
  claim @topics.is_without(old @topics, branch)
  claim @keeps_answers(old self, at)
  claim @keeps_ancestors(old self)
  claim @keeps_opt_outs(old self)
  claim @last_change == at and @keeps_records(old self)
  claim if (old self).is_sound() {
    @is_sound() and @records(Emptying { branch, at }) and @records_former_names(old self, at)
  }

  claim every topic: Text {
    every name: Text {
      @former_names.has(topic, name) == (topic != branch and (old @former_names).has(topic, name))
    }
  }

  claim @has_retired(old self, branch, fate)
  claim every name: Text {
    if name == branch or (old self).heeds_opt_outs(name, at) { @heeds_opt_outs(name, at) }
  }

  claim every person: Person { @keeps_refusals(old self, person) }

  @retire(branch, fate)
  names = @former_names.remove(branch) + [branch]
  spec start = self
  proof same_lineages_answer_alike(old self, self, at)
  for done, name in names {
    invariant @keeps_answers(old self, at)
    invariant identical(self, Catalog { ..start, lineages: @lineages })
    invariant @has_all_ancestors(start) and @keeps_records(start)
    invariant @has_all_opt_outs(start)
    invariant if start.is_sound() {
      @is_sound() and every each in names[..done] { @records(Emptying { branch: each, at }) }
    }

    invariant every each: Text {
      if names[..done].has(each) or start.heeds_opt_outs(each, at) { @heeds_opt_outs(each, at) }
    }

    invariant every person: Person { @has_all_refusals(start, person) }

    @note_emptied(name, at)
  }
}

// Makes a retired name's refusals and pauses after `at` reach every topic that has been in it.
fn Catalog.note_emptied(edit self, branch: Str, at: Moment) {
  require @retired.has(branch)
  proved require @last_change == at
  claim identical(self, Catalog { ..old self, lineages: @lineages })
  claim @has_all_ancestors(old self)
  claim @has_all_opt_outs(old self)
  claim @keeps_answers(old self, at)
  claim @keeps_records(old self)
  claim if (old self).is_sound() { @is_sound() and @records(Emptying { branch, at }) }

  claim every name: Text {
    if name == branch or (old self).heeds_opt_outs(name, at) { @heeds_opt_outs(name, at) }
  }

  claim every person: Person { @has_all_refusals(old self, person) }

  spec start = self
  for _, edit lineages in @lineages {
    invariant every topic, each in @lineages {
      start.lineages.get(topic) is some(was)
        and if _rest.has(topic) { each == was } else { are_alike_until(was, each, at) }
    }

    invariant every topic, each in @lineages {
      if start.is_sound() { start.frame(root).fits_all(each, topic) }
    }

    invariant @has_all_ancestors(start)
    invariant @has_all_opt_outs(start)
    invariant every emptying: Emptying {
      if start.records(emptying) { @records(emptying) }
    }

    invariant every topic, each in @lineages {
      if start.is_sound() and not _rest.has(topic) { all_record(each, Emptying { branch, at }) }
    }

    invariant every person: Person { @has_all_refusals(start, person) }
    invariant every name: Text {
      if start.heeds_opt_outs(name, at) { @heeds_opt_outs(name, at) }
    }

    invariant every topic, done in @lineages {
      _rest.has(topic) or every lineage in done { promises.heeds_opt_outs(lineage, branch, at) }
    }

    proof are_alike_to_themselves(lineages, at)
    if lineages.any(lineage => lineage.has_link_to(branch)) {
      spec before = lineages
      prove every lineage in before {
        if start.is_sound() {
          lineage.has_past(start.frame(root).past) and lineage.is_settled_by(at)
        }
      }

      lineages = lineages.map(lineage => lineage.with_emptied(branch, at))
      proof same_places_fit(start.frame(root), before, lineages, branch)
      prove are_alike_until(before, lineages, at)
    }
  }

  proof alike_lineages_answer_alike(start, self, at)
}

// Whether a branch has been emptied, and every lineage that ran through it says so.
spec fn Catalog.records(self, emptying: Emptying) -> Bool {
  opaque
  @retired.has(emptying.branch)
    and every _, lineages in @lineages { all_record(lineages, emptying) }
}

spec fn all_record(lineages: [Lineage], emptying: Emptying) -> Bool {
  every lineage in lineages { lineage.records(emptying) }
}

spec fn Catalog.keeps_records(self, before: Catalog) -> Bool {
  every emptying: Emptying {
    if before.records(emptying) { @records(emptying) }
  }
}

// Whether the refusals and pauses that name a branch after a given time reach every topic that has
// been in it.
spec fn Catalog.heeds_opt_outs(self, branch: Str, after: Moment) -> Bool {
  every _, lineages in @lineages {
    every lineage in lineages { promises.heeds_opt_outs(lineage, branch, after) }
  }
}

// Whether each former name that no topic has any longer is on record as emptied.
spec fn Catalog.records_former_names(self, before: Catalog, at: Moment) -> Bool {
  every topic: Text {
    every name: Text {
      if before.former_names.has(topic, name) {
        @records(Emptying { branch: name, at })
          or any other: Text { @former_names.has(other, name) }
      }
    }
  }
}

// Whether each topic still has its former names, unless it has just been retired.
spec fn Catalog.keeps_former_names(self, before: Catalog) -> Bool {
  every topic: Text {
    every name: Text {
      @former_names.has(topic, name)
        == (before.former_names.has(topic, name)
          and (before.retired.has(topic) or not @retired.has(topic)))
    }
  }
}

spec fn Catalog.has_all_opt_outs(self, before: Catalog) -> Bool {
  every topic: Text {
    every entry: Entry {
      if before.is_reached(topic, entry) and entry.act is :refuse | :pause(_) {
        @is_reached(topic, entry)
      }
    }
  }
}

spec fn Catalog.keeps_opt_outs(self, before: Catalog) -> Bool {
  every topic: Text {
    every entry: Entry {
      if before.is_reached(topic, entry) and entry.act is :refuse | :pause(_) {
        @is_reached(topic, entry) or @retired.has(topic)
      }
    }
  }
}

// Whether each topic that remains gets the same yes or no as in an earlier catalog, at any time,
// from any history that's dated up to `at`.
spec fn Catalog.keeps_answers(self, before: Catalog, at: Moment) -> Bool {
  every asked: Inquiry {
    if @lineages.has(asked.topic) and asked.is_dated_by(at) {
      before.lineages.has(asked.topic)
        and @gets_yes(asked.history, asked.topic, asked.channel, asked.now)
          == before.gets_yes(asked.history, asked.topic, asked.channel, asked.now)
    }
  }
}

spec fn Inquiry.is_dated_by(self, at: Moment) -> Bool {
  opaque
  every entry in @history { entry.at <= at }
}

proof fn alike_lineages_answer_alike(before: Catalog, after: Catalog, at: Moment) {
  require identical(after.channels, before.channels)
    and identical(after.confirmed_as_one, before.confirmed_as_one)
  require identical(after.merged_from, before.merged_from)
  require every topic, lineages in after.lineages {
    before.lineages.get(topic) is some(was) and are_alike_until(was, lineages, at)
  }

  claim every asked: Inquiry {
    if after.lineages.has(asked.topic) and asked.is_dated_by(at) {
      after.gets_yes(asked.history, asked.topic, asked.channel, asked.now)
        == before.gets_yes(asked.history, asked.topic, asked.channel, asked.now)
    }
  } by {
    if after.channels.has(asked.channel) {
      channel_path = after.channels.path(asked.channel)
      person = Person {
        history: asked.history,
        channel_path,
        now: asked.now,
        merged_from: after.merged_from,
      }

      emptying_keeps_answers(before.kin(asked.topic), after.kin(asked.topic), person, at)
    }
  }
}

proof fn same_lineages_answer_alike(before: Catalog, after: Catalog, at: Moment) {
  require identical(after.channels, before.channels)
    and identical(after.confirmed_as_one, before.confirmed_as_one)
  require identical(after.merged_from, before.merged_from)
  require every topic, lineages in after.lineages { before.lineages.get(topic) == lineages }

  claim after.keeps_answers(before, at)
}
