// One name in a lineage, and which of the entries by that name it carries.

part of lineage

// A link to a branch that the topic joined or left only carries the entries made while it was
// there. A branch that has been emptied gets a further link, which only carries the refusals and
// pauses made since. An old name of a branch that the topic left goes on carrying those too.
//
// A branch that's no longer above the topic may come after links that it was never beneath. So from
// then on, `was_beneath` names the topics above it that required confirmation.
//
// A branch is a new home if a move put the topic in it, or if it has since taken the place of one
// or been added directly above one, or above what was moved. A new home gives the topic no default.
pub data Link {
  topic: Topic,
  joined_at: Moment? = none,
  left_at: Moment? = none,
  emptied_at: Moment? = none,
  is_old_name: Bool = false,
  is_new_home: Bool = false,
  was_beneath: List<Text>? = none,
  returns: List<Return> = [],
}

fn Link.new_home(topic: Topic) -> Link {
  Link { topic: Topic { ..topic, on_by_default: none }, is_new_home: true }
}

pub fn Link.carries(self, entry: Entry) -> Bool {
  is_opt_out = entry.act is :refuse | :pause(_)
  @topic.name == entry.topic
    and not (@joined_at is some(joined) and entry.at <= joined)
    and not (@left_at is some(left) and entry.at > left and not (@is_old_name and is_opt_out))
    and not (@emptied_at is some(emptied) and entry.at <= emptied)
    and (@emptied_at is none or is_opt_out)
}

// Returns a link to a retired name once the topic has left the branch that went by it.
fn Link.left_behind(self, at: Moment) -> Link {
  if @is_open() { Link { ..self, left_at: at, is_old_name: true } } else { self }
}

fn Link.is_strict(self) -> Bool { @topic.confirmation is not :not_needed }

fn Link.is_open(self) -> Bool { @left_at is none and @emptied_at is none }

fn Link.is_open_to(self, name: Str) -> Bool { @topic.name == name and @is_open() }

fn Link.ends_as(self, other: Link) -> Bool {
  @topic.name == other.topic.name and @left_at == other.left_at and @is_open() == other.is_open()
}

fn Link.ends_before(self, other: Link) -> Bool {
  @left_at is some(left) and not (other.left_at is some(other_left) and other_left <= left)
}
