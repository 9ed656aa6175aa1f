# Notes

## Open questions
None.

## Rules that must always hold
1. Ordinary calls never ring my phone more often than the day's allowance, even if they come at once or the server crashes. One that never rang turns nobody away, unless the server stopped before its refund was saved.
2. People on my always-connect list ring through whenever I'm free, whatever my plans, and cost me none of the allowance.
3. At the same hour, and whatever my plans, having more interruptions left never raises the bar.
4. Calling again never gets anyone a better score than they had earlier that day, or than a first call would get, even if I forget them in between. The one exception is that a forgotten import limits no new import, and keeps its own score.
5. A message that the caller was told is saved stays until I delete it, and none is removed to make room. No flood of strangers' messages keeps a number in my book from leaving one.
6. I have one call at a time. Only that caller hears me, and an ANSWER or DECLINE that names a number never touches a call from any other. No caller is told my accounts, my plans, their score or the bar, except that with 10,000 messages waiting, callers can tell whether I know their own number.
7. My summary's "best in hindsight" really is the best that the allowance could have bought, and never counts an `engaged` call.
8. No ordinary call that arrives while I'm out rings or costs an interruption, and hindsight never counts one.
9. With all else the same, being out for more of the day never raises the bar.
10. A forgotten call never counts toward the forecast again, and no other number's calls are forgotten with it.
11. FORGET changes nothing that CALLS or MESSAGES shows.
12. With all else the same, the order in which I import calls of different minutes changes no score and no bar, if the log has room for them.

## Other rules
- Callers come through a text gateway, which vouches for their numbers. There's no audio.
- A ring that she doesn't answer is spent, so she should say AWAY when she leaves her desk.
- She's free when her phone is READY and is neither ringing nor in a call. Nobody is pushed off the line, even for an always-connect caller.
- A repeat is held against a number until midnight, even if the caller has better business by then, or is a colleague who shares the number. FORGET lets the number ring again that day, but not score more.
- FORGET doesn't give back an interruption that the number has spent, since rule 1 counts every ring.
- Hindsight takes a number's calls before and after a FORGET as two callers', since both could have rung. Otherwise the points won could pass the best of rule 7.
- Forgotten calls still count toward their number's 50 places in a day's log.
- FORGET doesn't end a ring or a call. One that's still being saved, or waiting for its turn, is forgotten too, and goes on as it was judged.
- A number whose calls have all left the log, with their days, is `missing` to FORGET.
- "The same hour" in rule 3 is the same minute. The bar falls within an hour, so 10:55 with one interruption left can have a lower bar than 10:00 with two.
- The forecast doesn't leave out those who have already called today, so an interruption may be saved for a regular who has already rung.
- Withheld callers share one limit, so one of them can use up the day's 50 messages for all.
- A reply's timing needn't hide the book.
- A score that ties with the bar rings.
- A new allowance applies at once. If it's less than the day has spent, nothing is left, and the summary shows what was spent as that day's allowance. Past days keep the allowance that they had, though one with no calls shows the current allowance, and an imported one shows the allowance when it was imported.
- An ordinary call is charged to the date on which it arrived. It waits for as long as the save takes, and if it can't be saved, it goes to voicemail. A crash between the save and the ring loses that interruption. If she's no longer free once it's saved, it goes to voicemail and is refunded. If the caller has hung up by then, it's refunded and logged as `gone`, whoever has the line, and the summary may mark it `missed`.
- A call that's waiting for its turn is in CALLS already, as `busy`, `repeat`, `spent` or `low`. It stays so if the server stops, or its new verdict can't be saved. When its turn comes, only what's left of the allowance, who has rung, her phone and its own hanging up are looked at again.
- While a refund is waiting for the disk, its call shows as `rang`. A call that was logged behind it waits for as long as that takes, and one that can't be logged goes to voicemail at once.
- A call is always-connect for as long as it lasts, if its number was on the list when it came. One that finds the line taken is logged as `busy`, and STATUS says `phone busy` during any call.
- A call that can't be saved, or that the log has no room for, is missing from CALLS and the summary, and isn't held against a later one. An always-connect call rings anyway.
- A past day counts toward the forecast only if somebody called, even somebody who has been forgotten since, so that holidays and outages don't look like quiet days.
- A call keeps the score that it got when it came or was imported, whatever happens to the book afterward. Only an import for earlier on its date can lower it, and only if it was imported too.
- A screened call is limited by all of its number's calls on that date, even one with a later time, as there can be once the clock has been put back.
- Two names are the same account if they have the same words, whatever their case and punctuation. So `c++` and `c#` are the same, and adding one replaces the other, but `wal-mart` and `walmart` aren't.
- Her hours can't run past midnight, and nor can a plan.
- A call is judged by the minute when it arrived, and by the plans that she had made by then. So one that's still being saved, or waiting for its turn, when she goes out is under way, and rings.
- Outside her hours, a call is `closed` even if she's out, and STATUS still says `out until`.
- DROP reads a plan's day and start as OUT and IN do, so `DROP in fri 13:00` gets `ERR date`. A plan whose day is over is `missing`.
- A plan with several faults gets the first of `args`, `date`, `time`, `hours`, `past` and `full`.
- Plans whose day is over aren't erased until a new one needs a place, so until then they're back if a clock that ran ahead is put right.
- AWAY, or READY on another connection, ends the call that she's in.
- Replies come in the order of the commands. But on her phone's connection, READY, AWAY, ANSWER, DECLINE, SAY and HANGUP take effect without waiting for earlier changes to be saved, unless 10,000 lines are already waiting.
- `ANSWER withheld` and `DECLINE withheld` get `ERR number`, since a withheld number never rings.
- Control characters in a line become spaces.
