// The state of the interface, and what the user can do to it. It uses no ports.
import ./history { History }

// How the last attempt to read the log went.
pub type Reading = up_to_date | behind(percent: Int) | failed(Text)

pub type App { pub history: History = History.new(), pub reading: Reading = :up_to_date }

pub fn App.new() -> App { App {} }
