// Why a catalog refused a change or a question.

pub type Problem =
  | unknown_topic(Text)
  | unknown_channel(Text)
  | name_taken(Text)
  | expires_at_once(Text)

pub Problem is Shown {
  fn text(self) -> Text {
    match self {
      :unknown_topic(name) => "there is no topic named {name}"
      :unknown_channel(name) => "there is no channel named {name}"
      :name_taken(name) => "the name {name} has already been used"
      :expires_at_once(name) => "a confirmation of {name} has to be good for some time"
    }
  }
}
