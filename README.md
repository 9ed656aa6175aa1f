# A budget for interruptions
This relay screens calls for a sales representative who can take only a few unplanned ones a day. It scores each call against her *book* of accounts and deals, and works out from past days how good a call has to be to deserve one of the interruptions that she has left. That least score is the *bar*. A call that reaches it rings her phone, and any other can leave a message. In the evening, a summary compares the relay's choices with the best ones in hindsight.

The relay is a TCP server with a line protocol, and carries no audio. She connects to it, and so does a phone gateway, which vouches for each caller's number and passes on their words as text.

## Trying it
Build the relay, and start it with an empty data folder:

    stet build
    TOKENS=rep:rep-0123456789abcdef,gateway:gateway-0123456789abcdef \
      tmp/main --listen 127.0.0.1:7000 --data "$(mktemp -d)"

The example has three connections: `rep` is hers, and `bolt` and `acme` are two calls from the gateway. Open each when you come to it, in a terminal of its own, with a line client such as `nc 127.0.0.1 7000`. You type what follows `>`, and the relay sends what follows `<`. It runs on any date and at any time before 23:59, and you'll see your own date and time in place of 2027-01-08 and 10:00.

She allows one interruption a day, at any hour. Acme is worth 100 to her and Bolt is worth 10. She imports one call from her old phone log, which leads the relay to expect Acme at 23:59.

    rep> LOGIN rep-0123456789abcdef
    rep< OK rep
    rep> HOURS 00:00 24:00 mon tue wed thu fri sat sun
    rep< OK
    rep> ALLOWANCE 1
    rep< OK
    rep> ACCOUNT acme 100 +1100
    rep< OK
    rep> ACCOUNT bolt 10 +1200
    rep< OK
    rep> IMPORT 2020-01-06 23:59 +1100 Our order
    rep< OK
    rep> READY
    rep< OK

Bolt calls first. She's free, but her interruption is being saved for Acme, so Bolt goes to voicemail.

    bolt> LOGIN gateway-0123456789abcdef
    bolt< OK gateway
    bolt> CALL +1200 A quick question
    bolt< OK voicemail
    bolt> MESSAGE Please call me back.
    bolt< OK

Then Acme calls, and her phone rings. She has 30 seconds to answer.

    acme> LOGIN gateway-0123456789abcdef
    acme< OK gateway
    acme> CALL +1100 Our new order
    acme< OK ringing
    rep< * RING +1100 100 Our new order
    rep> ANSWER +1100
    rep< OK
    acme< * ANSWERED
    acme> SAY We're ready to sign.
    acme< OK
    rep< * SAID We're ready to sign.
    acme> HANGUP
    acme< OK
    rep< * ENDED

Afterward she reads the day's calls, the summary and Bolt's message.

    rep> CALLS
    rep< OK 2
    rep< 10:00 +1200 low score=10 bar=100 (A quick question)
    rep< 10:00 +1100 rang score=100 bar=100 (Our new order)
    rep> SUMMARY
    rep< OK 5
    rep< 2027-01-08: 2 calls, 0 from the always-connect list
    rep< interruptions: 1 of 1
    rep< points: 100 of the 100 that were possible in hindsight (100%)
    rep< messages waiting: 1
    rep< right  10:00 +1100 rang score=100 bar=100 (Our new order)
    rep> MESSAGES
    rep< OK 1
    rep< 1 2027-01-08 10:00 +1200 (A quick question) Please call me back.

For real use, make each token with `openssl rand -hex 16`. Without `--data`, the relay saves to ./data. Set TZ if her time zone isn't the machine's. There's no encryption, so use a tunnel to reach the relay from another machine.

## How it decides
**The score.** A call from one of an account's numbers scores the account's worth, plus the best of its deals that the caller mentions, by name or keyword. A caller who only names the account gets half. Just the best account counts. A number never scores more than it did earlier that day, even if she has forgotten it since, and a withheld one scores 0.

**Names.** A name or keyword is found as whole words, in any case. Wherever it has punctuation inside it, the caller may have punctuation, a space or nothing, so `wal-mart` is found in "Wal-Mart", "Wal Mart" and "Walmart", but not in "Walmarts". There are limits:
- She must write a name with its punctuation, since `walmart` isn't found in "Wal-Mart".
- Accents count, so `nestlé` isn't found in "Nestle".
- A word ends at an apostrophe, so `acme` is found in "Acme's", and `won` in "I won't".
- A name isn't found inside unspaced text, as `トヨタ` in "トヨタの件です".

**The bar** comes from a forecast of the rest of the day. Each number's first call in her hours, on each of the last 20 working days, is taken to have a 1 in 20 chance of coming again today, at the same time (or 1 in n, with only n days to go on). It's dropped if she'll be out at that minute, and no later call from that number takes its place: the forecast doesn't expect a caller who finds her out to try again. The bar is what the rest of the day could be expected to lose by having one interruption fewer, and is never under 1. So it falls as the hours pass, and rises as interruptions are spent. With no history, any call that scores is good enough, so IMPORT an old phone log if there is one.

**Imports** can come in any order. A number's calls count by their times, and within one minute by the order logged. That decides which is its first in the forecast, and which limit an import's score. So an import may lower that number's imports for later on that date. A screened call's score never changes, and CALLS lists calls in the order logged.

**Fill the book before importing,** since an import is scored by the book as it is then. To redo one, put the book right, FORGET the number, and import its calls again: all that should count, since FORGET covers every date. A forgotten import limits no new import, and stays in CALLS with its own score.

**The call.** She's *free* when her phone is READY and is neither ringing nor in a call. People on the always-connect list ring whenever she's free, at any hour, and spend nothing, but nobody is pushed off the line for them. Every other call is *ordinary*. It rings if it reaches the bar in her hours while she's free and not out, and that number hasn't already interrupted her that day. Its ring spends an interruption. A ring lasts 30 seconds, and anyone who doesn't get through can leave a message.

**Refunds.** An interruption is saved to disk before her phone rings, and is refunded if by then the caller has hung up or she's no longer free. So that this costs nobody else their ring, ordinary calls take turns: each waits until those ahead of it have rung, been refunded or been turned away, and is still judged by the minute when it came. Always-connect callers never wait. A refund that can't be saved is tried again every second, and goes to the call's own date. If the server stops first, that interruption is lost.

**Plans** tell the relay when she'll be out, so that no interruption is saved for a caller who'll come then. `OUT fri 13:00 17:00 team` is for every Friday, and `OUT today 14:00 14:30 dentist` for one date. `IN today 15:00 16:00` lifts weekly plans for those minutes, but never a dated OUT, and doesn't extend her hours. Plans may overlap, and one for a date goes once that day is over. Changing them changes the bar at once, but never a logged call.

While she's out, an ordinary call in her hours goes to voicemail like any other, and is logged as `out`, whatever is left and whatever her phone is doing. It still limits that number's later scores, and counts toward later days' forecasts. Always-connect callers still ring unless she says AWAY. A ring or call that's under way goes on, and once she's back, calls ring without a new READY. Meanwhile STATUS shows `bar none` and ends with `out until HH:MM`. A row of BARS whose time she's out for shows `out`.

**Forgetting a caller.** Send `FORGET +15550100` when a number is done calling, as when its deal has closed, or the bar will go on saving interruptions for it for up to 20 working days. Use it too after importing a call by mistake. **It can't be undone,** and it covers all of that number's logged calls so far, not just the mistaken one. They leave the forecast at once, though their days still count. The number's next call is taken as its first, and can ring even if it has already interrupted her that day. Calls that come or are imported afterward count as usual.

The record stays: CALLS and SUMMARY still show forgotten calls, they keep their places in the log, and her book, plans and messages are left alone. An interruption that one spent stays spent, and one that was screened still limits that number's later calls on its own date, imported or not.

## Reading CALLS and the summary
CALLS gives each call's time, number, verdict, score, bar and business. An ordinary call gets the first of these verdicts that fits it.

| Verdict | What happened | Does hindsight count it? |
|-|-|-|
| `imported` | It's from her old phone log, and was never screened. | No |
| `closed` | It came outside her hours. | No |
| `out` | It came while she had planned to be out. | No |
| `away` | She had no phone READY. | No |
| `engaged` | An always-connect call had the line, or took it just before this one could ring. | No |
| `repeat` | Its number had already interrupted her that day. | Yes |
| `spent` | No interruptions were left, so there was no bar. | Yes |
| `low` | Its score was under the bar. A tie is good enough. | Yes |
| `gone` | It would have rung, but the caller hung up while it was being saved or waiting for its turn. | Yes |
| `busy` | It would have rung, but another ordinary call had the line. | Yes |
| `rang` | Her phone rang, whether or not she answered. | Yes |

An always-connect call shows `always` in place of its score and bar. It's `rang`, `away`, or `busy` if any call had the line, and hindsight never counts it.

**Hindsight** gives the day's allowance to the best of the calls that it counts, one for each caller. A number that calls again after a FORGET is a new caller. It takes ordinary calls to last no time, so it may count two that overlapped. The summary compares the points won, which are the scores of the ordinary calls that rang, with that best total. It marks calls in three ways:
- `right` means that the call rang, and was among the best.
- `regret` means that it rang, but the interruption had a better use.
- `missed` means that it was among the best, and didn't ring.

## The protocol
Each command is a line of UTF-8, and the first is `LOGIN token`. The reply is `OK …` or `ERR word (why)`, and a listing is `OK n` followed by n lines. A line that begins with `*` is a notice, which can arrive before any reply. After `ERR down` or no reply, a change may or may not have been saved.

| Her commands | |
|-|-|
| `ACCOUNT name worth [number…]` | Adds or replaces an account. Write a name of two words as `blue-harbor`, and a number as `+` and digits |
| `DEAL account name worth [keyword…]` | Adds or replaces a deal |
| `ALWAYS number [name]` | Adds to the always-connect list |
| `DROP account name`, `DROP deal account name`, `DROP always number` | Removes one of those. An account's deals go with it |
| `ALLOWANCE n` | Sets the interruptions for a day, at first 5 |
| `HOURS 09:00 17:00 [mon…]` | Sets her hours, at first those. The days are mon to fri unless given |
| `OUT day from to [label]` | Plans time out, from the minute `from` up to but not including `to`, which may be 24:00. The day is a date, `today`, or `mon` to `sun` for every week. A date before today gets `ERR past`. It replaces any OUT with the same day and start |
| `IN day from to [label]` | Says that she's in after all, on a date or `today`. It replaces any IN with the same day and start |
| `DROP out day from`, `DROP in day from` | Removes a plan. Day words, and the second word of any DROP, can be in either case |
| `PLANS` | Lists her plans as the commands that would make them: weekly ones from Monday, and then dated ones |
| `IMPORT date time number business` | Logs a call from before today, as in `IMPORT 2027-01-04 14:30 +15550100 The renewal` |
| `FORGET number` | Forgets that number's calls so far, for good. A number with no call left in the log gets `ERR missing` |
| `BOOK`, `STATUS`, `BARS` | Lists the book, how today stands, or the bar for each hour and each count of interruptions left |
| `CALLS [date]`, `SUMMARY [date]` | Lists a day's calls with their reasons, or its summary. If she's connected at closing time, the summary also comes as `* SUMMARY` notices |
| `MESSAGES`, `DELETE id` | Lists the messages, or deletes one |
| `READY`, `AWAY` | Makes this connection her phone, or stops all ringing. The phone gets `* RING number score business` (with `always` for a score, if they're on the list), `* SAID words`, `* ENDED`, and `* REPLACED` if another connection takes over |
| `ANSWER [number]`, `DECLINE [number]` | Takes a call, or sends it to voicemail. With the number that the ring showed, it acts only if that number is ringing now, and otherwise gets `ERR no_call`. Without one, it acts on whoever is ringing when it arrives, who may be a newer caller |
| `SAY words`, `HANGUP` | Speaks, or ends the call that she has answered |

| The gateway's, with a connection for each call | |
|-|-|
| `CALL number business` | Gets `OK ringing` or `OK voicemail`. The number may be `withheld`. After a ring comes `* ANSWERED` or `* VOICEMAIL` |
| `SAY words` | Speaks, once she has answered. Her side comes as `* SAID words` and `* ENDED` |
| `MESSAGE words` | Leaves a message at voicemail, within five minutes, and ends the call |
| `HANGUP` | Ends the call, as closing the connection does |

## Limits
- The bar still saves interruptions for a number that has rung today, has become always-connect or has lost its account, and for a past day's junk calls. FORGET takes each such number out.
- The forecast takes a number's first call in her hours. So with calls at 08:00 and 14:00, it expects the second if she opens at 09:00, and only the first if she opens at 08:00.
- A ring that's dropped or unanswered is spent and counts as points won, and the redial is a `repeat`. So she should say AWAY when she leaves her desk.
- A new allowance changes today's summary, even after closing time. If she moves closing time back past the present, no summary is sent that day, though she can still ask for it.
- While nothing can be saved, ordinary calls go to voicemail, and STATUS and the summary look like a quiet day's.
- A line over 2,048 bytes ends its connection, so a long message is lost. A gateway that signs in and sends nothing is closed after 60 seconds.
- Strangers who name an account can use up the allowance, and one who gets through can tell that the account is hers.
- Callers at voicemail can take every connection. The relay then answers `ERR full`, even to an always-connect caller.
- All withheld numbers count as one, so those callers share 50 messages a day.

**Sizes.** A worth is up to a billion, and an allowance up to 100. There's room for 5,000 accounts, 5,000 deals, 1,000 always-connect numbers, 1,000 plans and 11,000 messages, of which one number can have 50 waiting from one day. Once 10,000 are waiting, a message is taken only from a number that's an account's or always-connect when it's left, so a caller can then tell whether she knows their number. The log keeps 366 days, each of up to 3,000 calls and 50 from one number, forgotten or not. A day's last 1,000 places are kept for the numbers in her book. Past that, an ordinary call goes to voicemail without being logged.

## What's proved, and what isn't
The numbers are those of the rules in NOTES.md. What's "proved of every change" holds for any change to what's saved, even by a command that's added later. All the rules share these gaps:
- The proofs assume that the program doesn't panic, and that Stet's store and listener work as they say.
- They start once a connection has signed in. A server with no connections to spare answers `ERR full`, even to an always-connect caller.
- What they say of scores, verdicts and hindsight is about logged calls. An ordinary call that can't be logged goes to voicemail however good it is, and the summary leaves it out.
- Only tested: That each command of hers is carried out when it gets `OK`, that what's saved survives crashes and power cuts, and how listings and notices are worded.

**1. The allowance**
- Proved: An ordinary call rings at most once, and only after its verdict and the interruption that pays for it have been saved. It's refunded only if it never rang, because by then she was busy or away, or the caller had hung up. A new allowance applies at once, and leaves logged past days alone.
- Proved: An ordinary call can be chosen to ring only in its turn, and keeps that turn until it has rung, or its refund has been saved or left to be tried again.
- Proved: An ordinary call that needn't wait is chosen to ring exactly when it reaches the bar, in her hours, while she's free and not out, and its number has no ordinary call logged as ringing that day, other than a forgotten one. When a call that waited is logged again, it's chosen exactly when she's free, its caller is still there, it reaches the bar of its own minute for what's now left, and its number has no such ring with no FORGET between them.
- Proved of every change: A day has spent one interruption for each ordinary call that's logged as ringing, and its spending never rises past the allowance that she set. A day starts with her allowance, and no change that logs or refunds a call alters it.
- Checked on every save: Each day whose budget or verdicts the change touches has spent as many interruptions as it has ordinary calls logged as ringing.
- Only tested: Which day it is, which times are in her hours, and noticing that a caller has hung up. That turns come one at a time and in order, that a waiting call is logged again whenever its verdict would change, that a refund which is tried again is the same one and is saved in the end, and so that a call which never rang turns nobody away.

**2. The always-connect list**
- Proved: A call is always-connect exactly when its number is on the saved list. Whatever her plans, it tries her phone before anything is saved and without taking a turn, gets the line exactly when she's free, and spends nothing. Its ring is then queued for her phone.
- Only tested: That her commands edit the list as she asks, and that her phone's connection sends the ring and takes her answer at once, even while a change of hers is being saved.

**3. The bar**
- Proved: With the same hours, plans and past days (less their forgotten calls), and at the same minute, more interruptions left never means a higher bar. Calls are judged by that bar and logged with it. STATUS shows it in her hours unless she's out, and BARS is made from it.
- Only tested: That logging today's calls doesn't reorder a past day's, and that the bar is the best one for its forecast (against an exhaustive search).

**4 and 12. Repeat calls and imports**
- Proved: A screened call gets what a first call would score, or its number's lowest logged score that day if that's less, even a forgotten one. So does an import, but leaving out later calls and forgotten imports. It lowers to its own score that number's imports for later that day, unless they're forgotten, and changes no other call of that day. A withheld number gets 0.
- Proved of every change: A new call scores no more than any call that limits it in that way. A logged call keeps its score for as long as its day is in the log, except that the score of an import that isn't forgotten may fall.
- Only tested: What a first call scores, and which names it's found to mention (against a list of every way to say one). That the forecast takes a number's first call by its time, and that the order of imports changes no score and no bar.

**5. Messages**
- Proved: Every well-formed call rings or goes to voicemail, even if the log is full or nothing can be saved. A MESSAGE gets OK only once it's saved, in the caller's words. The inbox refuses one exactly when 11,000 are waiting, when 10,000 are and the number isn't in her book, or when 50 are waiting from that number that day. Only she can delete a message, and DELETE removes just the one that she names.
- Proved of every change: No message is edited and no id is used twice. A stranger's message never takes one of the last 1,000 places. A change that removes a message removes just that one, and edits nothing outside the inbox.
- Only tested: Counting a number's messages toward those 50.

**6. Who hears what**
- Proved: The line has one caller at a time, and speech passes only between that caller and her phone, once she has answered. On the line, a caller is passed nothing but that speech, her answering and the end of the call. Only a connection of hers becomes her phone or is sent the summary.
- Proved: An ANSWER or DECLINE that names a number acts only if it's from her phone and that number is ringing. It touches no other caller, and if it doesn't act, it changes nothing.
- Proved: The code that talks to a caller is given only their own call's details and whether it rang, and its one use of what's saved is to leave a message. A call is refused only for how it's written. With fewer than 10,000 messages waiting, the book has no say in whether the inbox takes one.
- Only tested: Signing in, that ANSWER answers and DECLINE declines, that a refused message is given the inbox's own reason, and that all callers who ring are sent the same words, as are all who don't.
- Not hidden: A stranger who names an account and gets through can tell that it's hers. A caller can also time the reply, which takes longer with a larger book and with what they mention.

**7. Hindsight**
- Proved, for a day of any size: No choice of calls within the day's allowance, one for each caller, beats the summary's best. A number is a new caller after each FORGET. The calls marked `right` or `missed` are such a choice, and add up to that best. Those marked `right` or `regret` are the ordinary calls that are logged as ringing, and add up to the points won.
- Proved: Hindsight leaves out an ordinary call exactly when it was imported, came after hours or while she was out, or found her away or an always-connect call on the line. That includes a call that was about to ring, and didn't for one of those last two reasons.
- Only tested: That an `engaged` call still counts toward the forecast, that a call that rang wins a tie, and that the points won never pass the best.

**8. While she's out**
- Proved: By the saved plans, she's out exactly when a dated OUT covers the minute, or a weekly OUT does and no IN. A call is logged as `out` exactly when it's ordinary and arrives then, in her hours. It doesn't ring, no refund rewrites it, and hindsight never counts it. Only her own commands make or drop a plan.
- Proved of every change: A new ordinary call for a minute when she's out costs nothing, and is logged with a verdict that hindsight leaves out. No call with such a verdict is ever changed to ringing. A change to her plans edits nothing else.
- Only tested: That her commands edit the plans as she asks, the limit on plans and their expiry, and when `out until` and the `out` rows of BARS are shown.

**9. Plans and the bar**
- Proved: With the same hours and past days (less their forgotten calls), at the same minute and with as many interruptions left, being out for more of the day never means a higher bar.
- Only tested: Which calls the forecast drops, and so that a plan lowers the bar at all.

**10 and 11. Forgetting**
- Proved: Only her FORGET forgets a number, and it's the one that she wrote. All of that number's logged calls are forgotten, and no others. If it has none, nothing changes.
- Proved: The forecast depends only on her hours and plans, which past days are logged, and their calls that aren't forgotten. But by rule 4, a forgotten call still holds down the score of its number's later calls on the same date, unless both are imports, and that lower score does go into the forecast.
- Proved of every change: A forgotten call stays forgotten, and a new call isn't forgotten. A change that forgets a number forgets no other, and edits no call, budget or message, and nothing in her book or her plans.
- Only tested: That the bar is then what it would have been without those calls, with as many past days, that CALLS and SUMMARY still show them, and FORGET's `ERR` replies.

The whole server is also tested against a plain model of rules 1, 2, 4, 5, 8 and 11, of whom she answers and of hindsight's total, and with callers who race. In a test of three months of random calls, the relay wins 93% of hindsight's points, where first come, first served wins 43%.

## The code
| In src/ | |
|-|-|
| book, phrase, points, phone_number | What a call is worth |
| forecast, proofs/forecast, budget, hours, plans, screening | The bar, and the verdict on a call |
| state, call_log, inbox | What's saved |
| change_rules | What's proved of every change to it |
| hindsight, proofs/hindsight, reports | What she's shown |
| switchboard, session, turns | Her one line, each connection's notices, and whose turn it is to ring |
| main, talk, wire, refusal, desk, commands, gateway | The protocol |
