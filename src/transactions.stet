// What a script asks the engine to do.
import ./steps { Step }
import ./times { Length, Span }

// The name is unique in a database, which is how a transaction that's sent twice is recognized.
pub data Transaction {
  name: Text,
  steps: List<Step>,  // those before the request, or all of them if it has none
  request: Request? = none,
  remaining_steps: List<Step> = [],  // those after the request
}

pub data Request {
  game: Text,
  player: Text,
  partners: List<Text>,
  times: List<Span>,
  roles: List<Text>,  // with the favorite first
  length: Length? = none,
  tables: List<Text> = [],  // with the favorite first, or empty if the player needs none
}
