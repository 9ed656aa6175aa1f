# Notes

## Open questions
None.

## Rules that must always hold
1. Ordinary calls never ring my phone more often than the day's allowance, even if they come at once or the server crashes. One that never rang turns nobody away, unless the server stopped before its refund was saved.
2. People on my always-connect list ring through whenever I'm free, whatever my plans, and cost me none of the allowance.
3. At the same minute, and whatever my plans, having more interruptions left never raises the bar. (That's the spec's "same hour". The bar falls within an hour, so 10:55 with one left can have a lower bar than 10:00 with two.)
4. Calling again never gets anyone a better score than they had earlier that day, or than a first call would get, even if I forget them in between. The one exception is that a forgotten import limits no new import, and keeps its own score.
5. A message that the caller was told is saved stays until I delete it, and none is removed to make room. No flood of strangers' messages keeps a number in my book from leaving one.
6. I have one call at a time. Only that caller hears me, and an ANSWER or DECLINE that names a number never touches a call from any other. No caller is told my accounts, my plans, their score or the bar, except that with 10,000 messages waiting, callers can tell whether I know their own number.
7. My summary's "best in hindsight" really is the best that the allowance could have bought, and never counts an `engaged` call.
8. No ordinary call that arrives while I'm out rings or costs an interruption, and hindsight never counts one.
9. With all else the same, being out for more of the day never raises the bar.
10. A forgotten call never counts toward the forecast again, and no other number's calls are forgotten with it.
11. FORGET changes nothing that CALLS or MESSAGES shows.
12. With all else the same, the order in which I import calls of different minutes changes no score and no bar, if the log has room for them.

## Other rules
These are the ones that neither SPEC.md nor README.md gives.

### Scores and the forecast
- Two names are the same account if they have the same words, whatever their case and punctuation. So adding `c#` replaces `c++`, but `wal-mart` and `walmart` are two accounts.
- A screened call is limited by all of its number's calls on that date, even a colleague's, or one with a later time after the clock has been put back.
- A past day counts toward the forecast only if somebody called, so that holidays and outages don't look like quiet days.

### The allowance
- A new allowance applies at once. If it's less than the day has spent, nothing is left, and the summary shows what was spent as that day's allowance.
- Past days keep the allowance that they had. One with no calls shows the current allowance, and an imported one shows the allowance when it was imported.

### A call that's being saved or waiting for its turn
- A call goes by the date, minute, plans and always-connect list that it found when it came, for as long as it lasts. When its turn comes, only what's left of the allowance, who has rung, her phone and its own hanging up are looked at again.
- FORGET covers such a call too, but neither stops it nor changes how it's judged. Nor does it end a ring or a conversation.
- An ordinary call waits for as long as its own save takes, and any refund ahead of it. A crash between the save and the ring loses that interruption.
- A waiting call is in CALLS already, as `busy`, `repeat`, `spent` or `low`, and stays so if the server stops or its new verdict can't be saved. A call whose refund isn't saved yet shows as `rang`. One whose caller has hung up by the time it would ring is `gone`, whoever has the line.
- A call that can't be saved, or that the log has no room for, is missing from CALLS and the summary, and isn't held against a later one. An ordinary one goes to voicemail without waiting for its turn, and an always-connect one rings anyway.

### Hours and plans
- Neither her hours nor a plan can run past midnight.
- STATUS says `out until` even outside her hours.
- A plan with several faults gets the first of `args`, `date`, `time`, `hours`, `past` and `full`. DROP reads a day and a start as OUT and IN do, so `DROP in fri 13:00` gets `ERR date`.
- A plan whose day is over is `missing` to DROP. It isn't erased until a new one needs its place, so until then it's back if a clock that ran ahead is put right.

### Her phone and the protocol
- STATUS says `phone busy` during any ring or call. AWAY, or READY on another connection, ends the call that she's in.
- Replies come in the order of the commands. But on her phone's connection, READY, AWAY, ANSWER, DECLINE, SAY and HANGUP take effect without waiting for earlier changes to be saved, unless 10,000 lines are already waiting.
- `ANSWER withheld` and `DECLINE withheld` get `ERR number`, since a withheld number never rings.
- Control characters in a line become spaces.
