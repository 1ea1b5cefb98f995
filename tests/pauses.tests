import consent { Catalog, Topic }
import ./samples { clinic, day, said, shop }

test "a pause holds from its date up to its end, and then the earlier choice is back" {
  yes = said(:accept, "news", 1)
  pause = said(:pause(day(9)), "marketing", 5)
  expect shop().decide([yes, pause], "news", "sms", day(5) - 1us) == :accepted(yes)
  expect shop().decide([yes, pause], "news", "sms", each(day(5), day(9) - 1us)) == :paused(pause)
  expect shop().decide([yes, pause], "news", "sms", day(9)) == :accepted(yes)
  expect shop().decide([yes, pause], "tips", "email", day(6)) == :on_by_default
}

test "accepting a topic doesn't end its pause" {
  pause = said(:pause(day(9)), "all", 1)
  expect shop().decide([pause, said(:accept, "news", 2)], "news", "sms", day(3)) == :paused(pause)
}

test "a pause isn't cited for something that's off anyway" {
  no = said(:refuse, "tips", 1)
  pause = said(:pause(day(9)), "all", 2)
  expect shop().decide([no, pause], "tips", "email", day(3)) == :refused(no)
  expect shop().decide([no, pause], "news", "email", day(3)) == :off_by_default
}

test "a later, shorter pause doesn't cut a long one short" {
  long = said(:pause(day(30)), "all", 1)
  short = said(:pause(day(5)), "all", 2)
  expect shop().decide([long, short], "tips", "email", each(day(3), day(6))) == :paused(long)
}

test "a merged topic or a branch cites a long pause, and not a later, shorter one" {
  var catalog = shop()
  long = said(:pause(day(30)), "tips", 1)
  short = said(:pause(day(5)), "receipts", 2)
  expect catalog.decide([long, short], "account", "email", day(3)) == :paused(long)
  catalog.merge(["receipts", "tips"], Topic { name: "help" })
  expect catalog.decide([long, short], "help", "email", day(3)) == :paused(long)
}

test "a resume ends earlier pauses for just what it names" {
  pause = said(:pause(day(30)), "all", 1)
  history = [pause, said(:resume, "receipts", 3)]
  expect shop().decide(history, "receipts", "email", day(2)) == :paused(pause)
  expect shop().decide(history, "receipts", "email", day(3)) == :on_by_default
  expect shop().decide(history, "tips", "email", day(3)) == :paused(pause)
}

test "a resume doesn't end a pause of the same instant or a later one, or lift a refusal" {
  resume = said(:resume, "tips", 2)
  pause = said(:pause(day(30)), "tips", each(2, 3))
  expect shop().decide([pause, resume], "tips", "email", day(4)) == :paused(pause)
  no = said(:refuse, "tips", 1)
  expect shop().decide([no, resume], "tips", "email", day(4)) == :refused(no)
}

test "a pause that ends before it starts has no effect" {
  expect shop().decide([said(:pause(day(1)), "all", 5)], "tips", "email", day(each(0..7))).is_yes()
}

fn with_tips_in_marketing() -> Catalog {
  var catalog = clinic()
  catalog.move("tips", under: "marketing", at: day(3))
  catalog
}

test "a resume of the old branch before a move ends an earlier pause of the new one" {
  catalog = with_tips_in_marketing()
  pause = said(:pause(day(30)), "marketing", 1)
  expect catalog.decide([pause, said(:resume, "account", 2)], "tips", "email", day(7))
    == :on_by_default
  expect catalog.decide([pause], "tips", "email", day(7)) == :paused(pause)
}

test "a resume of the old branch after a move leaves a topic paused until it's resumed itself" {
  catalog = with_tips_in_marketing()
  pause = said(:pause(day(30)), "account", 1)
  history = [pause, said(:resume, "account", 4), said(:resume, "tips", 8)]
  expect catalog.decide(history, "receipts", "email", day(7)) == :on_by_default
  expect catalog.decide(history, "tips", "email", day(7)) == :paused(pause)
  expect catalog.decide(history, "tips", "email", day(8)) == :on_by_default
}
