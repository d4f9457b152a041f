// What a script asks the engine to do.
import ./steps { Step }

// The name is unique in a database, which is how a transaction that's sent twice is recognized.
pub data Transaction { name: Text, steps: List<Step> }
