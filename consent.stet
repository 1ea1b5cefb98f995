// Decides whether a person wants a message, from their dated choices about topics and channels.
//
// Describe your topics and channels in a Catalog, keep each person's choices as a list of entries,
// and ask `catalog.decide(history, topic, channel, now)`.

pub module

import ./src/catalog
import ./src/decision
import ./src/form
import ./src/history
import ./src/overview
import ./src/problem
import ./src/screen
import ./src/topic
import ./src/tree

// The root of both trees, which stands for every topic or every channel.
pub const all: Str = tree.root

pub type Catalog = catalog.Catalog
pub type Topic = topic.Topic
pub type Confirmation = topic.Confirmation

pub type Entry = history.Entry
pub type Act = history.Act

pub type Decision = decision.Decision
pub type State = overview.State
pub type Row = overview.Row
pub type Problem = problem.Problem

pub type Screen = screen.Screen
pub type Heading = screen.Heading
pub type Checkbox = screen.Checkbox
pub type Scope = screen.Scope
pub type Ticks = screen.Ticks
pub type Form = form.Form
pub type Save = form.Save
