# Notes

## Open questions
- **Which protocol do callers use?** The spec names none. Here a phone gateway signs in over TCP, vouches for the caller's number, and passes on speech as lines of text. There's no audio.
- **Is a ring that she doesn't answer an interruption?** Here it is, since it has already broken her concentration. So she should say AWAY when she leaves her desk.
- **When is she free?** Here, when her phone is READY and is neither ringing nor in a call. An always-connect caller doesn't push another caller off the line.
- **How long is a repeat call held against a number?** Here, until midnight. A caller who has better business in the afternoon keeps the morning's score, and so does a colleague who shares the number.

## Rules that must always hold
1. Ordinary calls never ring my phone more often than the day's allowance, even if they come at once or the server crashes.
2. People on my always-connect list ring through whenever I'm free, and cost me none of the allowance.
3. At the same hour, having more interruptions left never raises the bar.
4. Calling again never gets anyone a better score than they had earlier that day, or than a first call would get.
5. A message that the caller was told is saved stays until I delete it.
6. I have one call at a time. Only that caller hears me, and no caller is told my accounts, their score or the bar.
7. My summary's "best in hindsight" really is the best that the allowance could have bought.

## Other rules
- A score that ties with the bar rings.
- A new allowance applies at once. If it's less than the day has spent, nothing is left, and the summary shows what was spent as that day's allowance. Past days keep the allowance that they had.
- An ordinary call is charged to the date on which it arrived. If it can't be saved, it goes to voicemail. A crash between the save and the ring loses that interruption. If she's no longer free once it's saved, it goes to voicemail and is refunded. If the caller has hung up by then, it's refunded and logged as `gone`, and the summary may mark it `missed`.
- A call that can't be saved, or that the log has no room for, is missing from CALLS and the summary, and isn't held against a later one. An always-connect call rings anyway.
- A past day counts toward the forecast only if somebody called, so that holidays and outages don't look like quiet days.
- A call keeps the score that it got when it came or was imported, whatever happens to the book afterward.
- Imported calls are taken to have come in the order that they're imported, which decides which of a number's calls is a repeat.
- Her hours can't run past midnight.
- AWAY, or READY on another connection, ends the call that she's in.
- Replies come in the order of the commands. But on her phone's connection, READY, AWAY, ANSWER, DECLINE, SAY and HANGUP take effect without waiting for earlier changes to be saved, unless 10,000 lines are already waiting.
- Control characters in a line become spaces.
