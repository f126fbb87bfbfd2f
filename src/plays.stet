// The plays that the command can put on. In each but the first, one board tells one kind of lie.
import ./protocol { BoardId }

pub table Play | liar: BoardId? | summary: Str {
  honest       | none           | "follows the rules"
  silence      | 0              | "stops speaking while it leads"
  equivocate   | 0              | "proposes a different setting to each follower"
  forge        | 0              | "uses one number for two proposals"
  skip         | 0              | "buries a proposal, and sends another with the next number"
  invent       | 0              | "proposes a setting that nobody asked for"
  replay       | 0              | "proposes a setting that's already committed"
}
