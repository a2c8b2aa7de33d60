// What's wrong with one line of a history, before its number is known.

// In the message, `backticks` mark code.
pub data Fault { message: Text }

pub fn refuse(message: Str) -> Fault { Fault { message } }
