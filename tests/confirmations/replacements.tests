// The requirements of a topic that replaces others, by a split or a merge.

import consent { Topic }
import ../samples { clinic, day, said }
import ./helpers { with_advice }

test "a merged topic requires confirmation if a source did" {
  catalog = with_advice(on_by_default: ["all"])
  yes = said(:accept, "advice", 1)
  confirmation = said(:confirm, "advice", 3)
  expect catalog.decide([], "advice", "email", day(2)) == :off_by_default
  expect catalog.decide([yes, confirmation], "advice", "email", day(2)) == :unconfirmed(yes)
  expect catalog.decide([yes, confirmation], "advice", "email", day(3)).is_yes()
}

test "a requirement that's given to a part of a split is a new one" {
  var catalog = clinic()
  catalog.split("health", [Topic { name: "diet", confirmation: :once }, Topic { name: "labs" }])
  yes = said(:accept, "health", 1)
  confirmation = said(:confirm, "health", 2)
  expect catalog.decide([yes, confirmation], "labs", "email", day(7))
    == :confirmed(yes, confirmation)
  expect catalog.decide([yes, confirmation], "diet", "email", day(7)) == :unconfirmed(yes)
}

test "a requirement that's given to a renamed topic is a new one, and one that's left out is kept" {
  var repeated = clinic(), left_out = clinic()
  repeated.merge(["health"], Topic { name: "wellness", confirmation: :once })
  left_out.merge(["health"], Topic { name: "wellness" })
  yes = said(:accept, "health", 1)
  first = said(:confirm, "health", 2)
  second = said(:confirm, "wellness", 8)
  history = [yes, first, second]
  expect repeated.decide(history, "wellness", "email", day(7)) == :unconfirmed(yes)
  expect repeated.decide(history, "wellness", "email", day(8)) == :confirmed(yes, second)
  expect left_out.decide(history, "wellness", "email", day(7)) == :confirmed(yes, first)
}
