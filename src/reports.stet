// The lines that the representative is shown.
import ./book { Book }
import ./hours { show_minute }
import ./inbox { Inbox, Message }
import ./phone_number

// Each line is the command that would make that entry.
pub fn book_lines(book: Book) -> List<Text> {
  accounts = book.accounts.all()
    .to_list()
    .map(((name, account)) => { "ACCOUNT {name} {account.worth} {account.numbers.join(" ")}" })
  deals = book.deals.all().to_list().map(((key, deal)) => {
    "DEAL {key.0} {key.1} {deal.worth} {deal.keywords.join(" ")}"
  })

  always = book.always.all().to_list().map(((number, person)) => "ALWAYS {number} {person.name}")
  accounts + deals + always
}

pub fn message_lines(inbox: Inbox) -> List<Text> {
  inbox.messages.all().map(row => {
    Message { at, number, business, words } = row.value()
    "{row.key()} {at.date} {show_minute(at.minute)} {phone_number.show(number)} ({business}) {words}"
  })
}
