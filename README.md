# A budget for interruptions
This relay screens calls for a sales representative who can take only a few unplanned ones a day. It scores each call against her *book* of accounts and deals, and works out from past days how good a call has to be to deserve one of the interruptions that she has left. That least score is the *bar*. A call that reaches it rings her phone, and any other can leave a message. In the evening, a summary compares the relay's choices with the best ones in hindsight.

The relay is a TCP server with a line protocol, and carries no audio. She connects to it, and so does a phone gateway, which vouches for each caller's number and passes on their words as text.

## Trying it
Build the relay, and start it with an empty data folder:

    stet build
    TOKENS=rep:rep-0123456789abcdef,gateway:gateway-0123456789abcdef \
      tmp/main --listen 127.0.0.1:7000 --data "$(mktemp -d)"

The example has three connections: `rep` is hers, and `bolt` and `acme` are two calls from the gateway. Open each when you come to it, in a terminal of its own, with a line client such as `nc 127.0.0.1 7000`. You type what follows `>`, and the relay sends what follows `<`. It runs on any date and at any time before 23:59, and you'll see your own date and time in place of 2027-01-08 and 10:00.

She allows one interruption a day, at any hour. Acme is worth 100 to her and Bolt is worth 10. She imports one call from her old phone log, which leads the relay to expect Acme at 23:59.

    rep> LOGIN rep-0123456789abcdef
    rep< OK rep
    rep> HOURS 00:00 24:00 mon tue wed thu fri sat sun
    rep< OK
    rep> ALLOWANCE 1
    rep< OK
    rep> ACCOUNT acme 100 +1100
    rep< OK
    rep> ACCOUNT bolt 10 +1200
    rep< OK
    rep> IMPORT 2020-01-06 23:59 +1100 Our order
    rep< OK
    rep> READY
    rep< OK

Bolt calls first. She's free, but her interruption is being saved for Acme, so Bolt goes to voicemail.

    bolt> LOGIN gateway-0123456789abcdef
    bolt< OK gateway
    bolt> CALL +1200 A quick question
    bolt< OK voicemail
    bolt> MESSAGE Please call me back.
    bolt< OK

Then Acme calls, and her phone rings. She has 30 seconds to answer.

    acme> LOGIN gateway-0123456789abcdef
    acme< OK gateway
    acme> CALL +1100 Our new order
    acme< OK ringing
    rep< * RING +1100 100 Our new order
    rep> ANSWER +1100
    rep< OK
    acme< * ANSWERED
    acme> SAY We're ready to sign.
    acme< OK
    rep< * SAID We're ready to sign.
    acme> HANGUP
    acme< OK
    rep< * ENDED

Afterward she reads the day's calls, the summary and Bolt's message.

    rep> CALLS
    rep< OK 2
    rep< 10:00 +1200 low score=10 bar=100 (A quick question)
    rep< 10:00 +1100 rang score=100 bar=100 (Our new order)
    rep> SUMMARY
    rep< OK 5
    rep< 2027-01-08: 2 calls, 0 from the always-connect list
    rep< interruptions: 1 of 1
    rep< points: 100 of the 100 that were possible in hindsight (100%)
    rep< messages waiting: 1
    rep< right  10:00 +1100 rang score=100 bar=100 (Our new order)
    rep> MESSAGES
    rep< OK 1
    rep< 1 2027-01-08 10:00 +1200 (A quick question) Please call me back.

For real use, make each token with `openssl rand -hex 16`. Without `--data`, the relay saves to ./data. Set TZ if her time zone isn't the machine's. There's no encryption, so use a tunnel to reach the relay from another machine.

## How it decides
**The score.** A call from one of an account's numbers scores the account's worth, plus the best of its deals that the caller mentions, by name or keyword. A caller who only names the account gets half. Just the best account counts. A number never scores more than it did earlier that day, even if she has forgotten it since, and a withheld one scores 0.

**Names.** A name or keyword is found as whole words, in any case. Wherever it has punctuation inside it, the caller may have punctuation, a space or nothing, so `wal-mart` is found in "Wal-Mart", "Wal Mart" and "Walmart", but not in "Walmarts". There are limits:
- She must write a name with its punctuation, since `walmart` isn't found in "Wal-Mart".
- Accents count, so `nestlé` isn't found in "Nestle".
- A word ends at an apostrophe, so `acme` is found in "Acme's", and `won` in "I won't".
- A name isn't found inside unspaced text, as `トヨタ` in "トヨタの件です".

**The bar** comes from a forecast of the rest of the day. Each number's first call in her hours, on each of the last 20 working days, is taken to have a 1 in 20 chance of coming again today, at the same time (or 1 in n, with only n days to go on). It's dropped if she'll be out at that minute, and no later call from that number takes its place: the forecast doesn't expect a caller who finds her out to try again. The bar is what the rest of the day could be expected to lose by having one interruption fewer, and is never under 1. So it falls as the hours pass, and rises as interruptions are spent. With no history, any call that scores is good enough, so IMPORT an old phone log if there is one.

**Imports** can come in any order. A number's calls count by their times, and within one minute by the order logged. That decides which is its first in the forecast, and which limit an import's score. So an import may lower that number's imports for later on that date. A screened call's score never changes, and CALLS lists calls in the order logged.

**Fill the book before importing,** since an import is scored by the book as it is then. To redo one, put the book right, FORGET the number, and import its calls again: all that should count, since FORGET covers every date. A forgotten import limits no new import, and stays in CALLS with its own score.

**The call.** She's *free* when her phone is READY and is neither ringing nor in a call. People on the always-connect list ring whenever she's free, at any hour, and spend nothing, but nobody is pushed off the line for them. Every other call is *ordinary*. It rings if it reaches the bar in her hours while she's free and not out, and that number hasn't already interrupted her that day. Its ring spends an interruption. A ring lasts 30 seconds, and anyone who doesn't get through can leave a message.

**Refunds.** An interruption is saved to disk before her phone rings, and is refunded if by then the caller has hung up or she's no longer free. So that this costs nobody else their ring, ordinary calls take turns: each waits until those ahead of it have rung, been refunded or been turned away, and is still judged by the minute when it came. Always-connect callers never wait. A refund that can't be saved is tried again every second, and goes to the call's own date. If the server stops first, that interruption is lost.

**Plans** tell the relay when she'll be out, so that no interruption is saved for a caller who'll come then. `OUT fri 13:00 17:00 team` is for every Friday, and `OUT today 14:00 14:30 dentist` for one date. `IN today 15:00 16:00` lifts weekly plans for those minutes, but never a dated OUT, and doesn't extend her hours. Plans may overlap, and one for a date goes once that day is over. Changing them changes the bar at once, but never a logged call.

While she's out, an ordinary call in her hours goes to voicemail like any other, and is logged as `out`, whatever is left and whatever her phone is doing. It still limits that number's later scores, and counts toward later days' forecasts. Always-connect callers still ring unless she says AWAY. A ring or call that's under way goes on, and once she's back, calls ring without a new READY. Meanwhile STATUS shows `bar none` and ends with `out until HH:MM`. A row of BARS whose time she's out for shows `out`.

**Forgetting a caller.** Send `FORGET +15550100` when a number is done calling, as when its deal has closed, or the bar will go on saving interruptions for it for up to 20 working days. Use it too after importing a call by mistake. **It can't be undone,** and it covers all of that number's logged calls so far, not just the mistaken one. They leave the forecast at once, though their days still count. The number's next call is taken as its first, and can ring even if it has already interrupted her that day. Calls that come or are imported afterward count as usual.

The record stays: CALLS and SUMMARY still show forgotten calls, they keep their places in the log, and her book, plans and messages are left alone. An interruption that one spent stays spent, and one that was screened still limits that number's later calls on its own date, imported or not.

## Reading CALLS and the summary
CALLS gives each call's time, number, verdict, score, bar and business. If several of these verdicts fit an ordinary call when it arrives, it gets the first.

| Verdict | What happened | Does hindsight count it? |
|-|-|-|
| `imported` | It's from her old phone log, and was never screened. | No |
| `closed` | It came outside her hours. | No |
| `out` | It came while she had planned to be out. | No |
| `away` | She had no phone READY. | No |
| `engaged` | An always-connect call had the line, or took it just before this one could ring. | No |
| `repeat` | Its number had already interrupted her that day. | Yes |
| `spent` | No interruptions were left, so there was no bar. | Yes |
| `low` | Its score was under the bar. A tie is good enough. | Yes |
| `gone` | It would have rung, but the caller hung up while it was being saved or waiting for its turn. | Yes |
| `busy` | It would have rung, but another ordinary call had the line. | Yes |
| `rang` | Her phone rang, whether or not she answered. | Yes |

An always-connect call shows `always` in place of its score and bar. It's `rang`, `away`, or `busy` if any call had the line, and hindsight never counts it.

**Hindsight** gives the day's allowance to the best of the calls that it counts, one for each caller. A number that calls again after a FORGET is a new caller. It takes ordinary calls to last no time, so it may count two that overlapped. The summary compares the points won, which are the scores of the ordinary calls that rang, with that best total. It marks calls in three ways:
- `right` means that the call rang, and was among the best.
- `regret` means that it rang, but the interruption had a better use.
- `missed` means that it was among the best, and didn't ring.

## The protocol
Each command is a line of UTF-8, and the first is `LOGIN token`. The reply is `OK …` or `ERR word (why)`, and a listing is `OK n` followed by n lines. A line that begins with `*` is a notice, which can arrive before any reply. After `ERR down` or no reply, a change may or may not have been saved.

| Her commands | |
|-|-|
| `ACCOUNT name worth [number…]` | Adds or replaces an account. Write a name of two words as `blue-harbor`, and a number as `+` and digits |
| `DEAL account name worth [keyword…]` | Adds or replaces a deal |
| `ALWAYS number [name]` | Adds to the always-connect list |
| `DROP account name`, `DROP deal account name`, `DROP always number` | Removes one of those. An account's deals go with it |
| `ALLOWANCE n` | Sets the interruptions for a day, at first 5 |
| `HOURS 09:00 17:00 [mon…]` | Sets her hours, at first those. The days are mon to fri unless given |
| `OUT day from to [label]` | Plans time out, from the minute `from` up to but not including `to`, which may be 24:00. The day is a date, `today`, or `mon` to `sun` for every week. A date before today gets `ERR past`. It replaces any OUT with the same day and start |
| `IN day from to [label]` | Says that she's in after all, on a date or `today`. It replaces any IN with the same day and start |
| `DROP out day from`, `DROP in day from` | Removes a plan. Day words, and the second word of any DROP, can be in either case |
| `PLANS` | Lists her plans as the commands that would make them: weekly ones from Monday, and then dated ones |
| `IMPORT date time number business` | Logs a call from before today, as in `IMPORT 2027-01-04 14:30 +15550100 The renewal` |
| `FORGET number` | Forgets that number's calls so far, for good. A number with no call left in the log gets `ERR missing` |
| `BOOK`, `STATUS`, `BARS` | Lists the book, how today stands, or the bar for each hour and each count of interruptions left |
| `CALLS [date]`, `SUMMARY [date]` | Lists a day's calls with their reasons, or its summary. If she's connected at closing time, the summary also comes as `* SUMMARY` notices |
| `MESSAGES`, `DELETE id` | Lists the messages, or deletes one |
| `READY`, `AWAY` | Makes this connection her phone, or stops all ringing. The phone gets `* RING number score business` (with `always` for a score, if they're on the list), `* SAID words`, `* ENDED`, and `* REPLACED` if another connection takes over |
| `ANSWER [number]`, `DECLINE [number]` | Takes a call, or sends it to voicemail. With the number that the ring showed, it acts only if that number is ringing now, and otherwise gets `ERR no_call`. Without one, it acts on whoever is ringing when it arrives, who may be a newer caller |
| `SAY words`, `HANGUP` | Speaks, or ends the call that she has answered |

| The gateway's, with a connection for each call | |
|-|-|
| `CALL number business` | Gets `OK ringing` or `OK voicemail`. The number may be `withheld`. After a ring comes `* ANSWERED` or `* VOICEMAIL` |
| `SAY words` | Speaks, once she has answered. Her side comes as `* SAID words` and `* ENDED` |
| `MESSAGE words` | Leaves a message at voicemail, within five minutes, and ends the call |
| `HANGUP` | Ends the call, as closing the connection does |

## Limits
- The bar still saves interruptions for a number that has rung today, has become always-connect or has lost its account, and for a past day's junk calls. FORGET takes each such number out.
- The forecast takes a number's first call in her hours. So with calls at 08:00 and 14:00, it expects the second if she opens at 09:00, and only the first if she opens at 08:00.
- A ring that's dropped or unanswered is spent and counts as points won, and the redial is a `repeat`. So she should say AWAY when she leaves her desk.
- A new allowance changes today's summary, even after closing time. If she moves closing time back past the present, no summary is sent that day, though she can still ask for it.
- While nothing can be saved, ordinary calls go to voicemail, and STATUS and the summary look like a quiet day's.
- A line over 2,048 bytes ends its connection, so a long message is lost. A gateway that signs in and sends nothing is closed after 60 seconds.
- Strangers who name an account can use up the allowance, and one who gets through can tell that the account is hers.
- Callers at voicemail can take every connection. The relay then answers `ERR full`, even to an always-connect caller.
- All withheld numbers count as one, so those callers share 50 messages a day.

**Sizes.** A worth is up to a billion, and an allowance up to 100. There's room for 5,000 accounts, 5,000 deals, 1,000 always-connect numbers, 1,000 plans and 11,000 messages, of which one number can have 50 waiting from one day. Once 10,000 are waiting, a message is taken only from a number that's an account's or always-connect when it's left, so a caller can then tell whether she knows their number. The log keeps 366 days, each of up to 3,000 calls and 50 from one number, forgotten or not. A day's last 1,000 places are kept for the numbers in her book. Past that, an ordinary call goes to voicemail without being logged.

## What's proved, and what's only tested
Stet's compiler proves the claims in the source for every input, while a test tries only some. The proofs assume that the program doesn't panic, and that Stet's store and listener work as they say. They start once a connection has signed in, and what they say of scores, verdicts and hindsight is about the calls that could be logged.

**The allowance.** It's proved that an ordinary call rings at most once, and only after the interruption that pays for it has been saved. A day's spending never rises past her allowance, and only a call that never rang is refunded. A call is chosen to ring only in its turn. One that needn't wait is chosen exactly when it reaches the bar in her hours, she's free and not out, and its number hasn't interrupted her that day, other than before a FORGET. It's only tested that the date and her hours are read correctly, that a hang-up is noticed, that turns come in order, and that a call which never rang turns nobody away.

**The always-connect list.** It's proved that a number on the saved list gets the line exactly when she's free, whatever her plans, without waiting for the disk or spending anything. It's only tested that her connection then delivers the ring at once.

**The bar.** It's proved that at the same minute, and with all else the same, neither more interruptions left nor more time out ever raises the bar, and that calls are judged by that bar. Which past calls go into the forecast is only tested, and so is that the bar is the best one for it.

**Repeat calls.** It's proved that a screened call scores the least of what a first call would and what its number has scored that day. So does an import, leaving out later calls and forgotten imports. No logged score ever rises. What a first call scores and which names it mentions are only tested, and so is that the order of imports makes no difference.

**Messages.** It's proved that every well-formed call rings or goes to voicemail, and that a message gets `OK` only once it's saved in the caller's words. It's never edited, only her DELETE removes it, and strangers never take the inbox's last 1,000 places. Counting a number's 50 messages is only tested.

**Privacy.** It's proved that the line has one caller at a time, that speech passes only between that caller and her phone, and that an ANSWER or DECLINE which names a number touches no other caller. Of what's saved, the code that talks to a caller learns only whether their call rang and whether their message could be taken. Signing in is only tested, and so is that callers hear the same words whatever the reason. The time that a reply takes isn't hidden, and it depends on her book.

**Hindsight.** It's proved that the calls marked `right` or `missed` fit the allowance and add up to the summary's best, and that no other choice of the calls that it counts, one for each caller, beats them. It's only tested that the points won never pass that best.

**Plans.** It's proved that an ordinary call which arrives while she's out, by her saved plans, never rings, costs nothing and stays out of hindsight. The limit on plans and their expiry are only tested.

**Forgetting.** It's proved that FORGET forgets all of that number's logged calls and no others, for good, and edits no call or message. The forecast reads no forgotten call, though one may have lowered a later call's score. It's only tested that CALLS and SUMMARY still show them.

Throughout, it's only tested that her commands edit what she asks, that what's saved survives crashes and power cuts, and that listings and notices are worded correctly. The whole server is also tested against a plain model, and with callers who race. In a test of three months of random calls, the relay wins 93% of hindsight's points, where first come, first served wins 43%.

## The code
`stet test` runs the tests, and `stet prove` proves the claims. NOTES.md has the rules that must always hold, and the finer ones that this page leaves out.

| In src/ | What it's about |
|-|-|
| book, phrase, points, phone_number | What a call is worth |
| repeat_limit | How far a repeat's score is held down |
| forecast, proofs/forecast, budget, hours, plans, screening | The bar, and the verdict on a call |
| state, call_log, inbox | What's saved |
| change_rules | What's proved of every change to it |
| hindsight, proofs/hindsight, reports | What she's shown |
| dispatch, turns, refunds | Getting a call to her phone, in its turn, and refunding one that doesn't ring |
| switchboard, session | Her one line, and each connection's notices |
| main, talk, wire, refusal | Starting up, signing in, and the protocol's lines |
| desk, commands | Her connections |
| gateway | A caller's connection |
| scenes/ | Tests of the whole server, on a simulated network, disk and clock |

The scripts in test/ run the built relay at its largest sizes, under `stet test --scripts`.
