// Why a catalog refused a change, a question or a save.

pub type Problem =
  | unknown_topic(Text)
  | unknown_channel(Text)
  | name_taken(Text)
  | expires_at_once(Text)
  | retired_topic(Text)
  | is_root
  | no_topics
  | no_home(Text)
  | not_a_subtopic(Text)
  | listed_twice(Text)
  | not_siblings(Text, Text)
  | leaf_and_branch(Text, Text)
  | beneath_itself(Text)
  | beneath_a_leaf(Text)
  | before_last_move(Moment)
  | empty_part(Text)
  | not_after_screen(Moment)
  | trees_changed
  | not_a_box(topic: Text, channel: Text)
  | unknown_stop(topic: Text, channel: Text)
  | dropped_topic(name: Text, at: Moment)
  | last_topic(Text)
  | out_of_order(Moment)
  | emptied_topic(name: Text, at: Moment)

pub Problem is Shown {
  fn text(self) -> Text {
    match self {
      :unknown_topic(name) => "there is no topic named {name}"
      :unknown_channel(name) => "there is no channel named {name}"
      :name_taken(name) => "the name {name} has already been used"
      :expires_at_once(name) => "a confirmation of {name} has to be good for some time"
      :retired_topic(name) => "the topic {name} has been replaced by others"
      :is_root => "the topic at the root can't be reorganized"
      :no_topics => "the list of topics is empty"
      :no_home(name) => "the subtopic {name} hasn't been given to one of the parts"
      :not_a_subtopic(name) => "{name} isn't directly beneath the topic that's being split"
      :listed_twice(name) => "the topic {name} is listed twice"
      :not_siblings(one, other) => "{one} and {other} have to be moved to one branch to be merged"
      :leaf_and_branch(one, other) => "{one} and {other} can't be merged, as only one has subtopics"
      :beneath_itself(name) => "the topic {name} can't be moved beneath itself"
      :beneath_a_leaf(name) => "nothing can be moved into {name}, which isn't a branch"
      :before_last_move(last) => "a move can't be dated before the last one, at {last}"
      :empty_part(name) => "the part {name} hasn't been given any of the branch's subtopics"
      :not_after_screen(shown) =>
        "a save has to be dated after its screen, which was shown at {shown}"
      :trees_changed => "the topics or channels have changed since the screen was shown"
      :not_a_box(topic, channel) => "{topic} by {channel} is ticked, but isn't a box on the screen"
      :unknown_stop(topic, channel) =>
        "the stop of {topic} by {channel} has a name that isn't on the screen"
      :dropped_topic(name, at) => "the topic {name} was dropped at {at}"
      :last_topic(name) => "{name} can't be dropped, since no topic would be left"
      :out_of_order(last) => "a move or a drop can't be dated before the last of either, at {last}"
      :emptied_topic(name, at) => "the topic {name} was emptied at {at}"
    }
  }
}
