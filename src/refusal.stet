// Why a command was refused. The client gets "ERR", the case's name and the explanation.
pub table Refusal | explanation: Str {
  unknown         | "there's no such command here"
  denied          | "sign in with LOGIN and a valid token"
  args            | "that command takes other arguments"
  number          | "a number is + and up to 15 digits"
  name            | "a name or keyword has a letter or digit, and at most 100 bytes"
  worth           | "a worth is a whole number from 0 to 1000000000"
  time            | "a time is HH:MM, from 00:00 to 24:00"
  hours           | "hours close after they open, on days from mon to sun"
  allowance       | "an allowance is a whole number from 0 to 100"
  no_call         | "this connection has no such call"
  slow            | "the other side hasn't caught up, so that wasn't passed on"
  date            | "a date is YYYY-MM-DD"
  not_past        | "only calls from before today can be imported"
  past            | "a plan can't be for a day before today"
  missing         | "there's no such entry"
  full            | "there's no room for more"
  long            | "the line is too long"
  down            | "the change may not have been saved"
}

pub fn Refusal.reply(self) -> Text { "ERR {@name} ({@explanation})" }
