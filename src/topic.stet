// A topic and its settings, as a caller describes them.

// Whether an acceptance has to be confirmed, and if so, for how long a confirmation is good.
pub type Confirmation = not_needed | once | good_for(Duration)

// A topic is on by default for the channels that it lists, and all those beneath them. With none in
// place of a list, it has the default of the topic above it. If it requires confirmation, so does
// everything beneath it, and no default applies.
pub data Topic {
  name: Text,
  on_by_default: List<Text>? = none,
  confirmation: Confirmation = :not_needed,
}
