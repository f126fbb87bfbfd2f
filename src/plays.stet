// The plays that the command can put on. In each but the first, one board tells one kind of lie.
import ./protocol { BoardId, View, leader_of }
import ./requests { Request }

pub table Play | liar: BoardId? | summary: Str {
  honest       | none           | "follows the rules"
  silence      | 0              | "stops speaking while it leads"
  equivocate   | 0              | "proposes a different setting to each follower"
  forge        | 0              | "uses one number for two proposals"
  skip         | 0              | "buries a proposal, and sends another with the next number"
  invent       | 0              | "proposes a setting that nobody asked for"
  replay       | 0              | "proposes a setting that's already committed"
  misvote      | 1              | "votes for a setting that wasn't proposed"
  backdate     | 1              | "leaves a view, and then votes in it"
  hide         | 1              | "helps to commit a setting, then claims leadership and hides its vote"
  rewrite      | 1              | "helps to commit a setting, then takes over and proposes another"
  reorder      | 0              | "proposes a setting ahead of an earlier one for the same output"
  babble       | 0              | "sends any random message that breaks no rule"
}

// In a coup, the liar votes with the leader while the third board is cut off from it, and then
// takes over with that board's backing, to undo the commit that it never saw.
pub fn Play.is_coup(self) -> Bool { self is :hide | :rewrite }

// The first view in which this board has the role that the lie starts from.
pub fn Play.first_view_for(self, liar: BoardId) -> View {
  match self {
    :silence | :equivocate | :forge | :skip | :invent | :replay | :reorder => liar
    :misvote | :backdate | :hide | :rewrite => if liar == leader_of(0) { 1 } else { 0 }
    :honest | :babble => 0
  }
}

// Whether some network might let the lie be told.
pub fn Play.has_enough(self, job: [Request]) -> Bool {
  if self is :reorder { return job.any(request => request.setting.turn > 0) }
  job.size >= settings_needed(self)
}

// With fewer made-up settings than this, the lie can't be told.
pub table settings_needed(play: Play) -> Size {
  :honest  => 0
  :silence or :invent or :backdate or :hide or :babble => 1
  :equivocate or :forge or :skip or :replay or :misvote or :rewrite => 2
  :reorder => 5  // The fifth is the first to repeat an output.
}
