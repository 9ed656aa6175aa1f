# Notes

## Open questions
- **Which protocol do callers use?** The spec names none. Here a phone gateway signs in over TCP, vouches for the caller's number, and passes on speech as lines of text. There's no audio.
- **Is a ring that she doesn't answer an interruption?** Here it is, since it has already broken her concentration. So she should say AWAY when she leaves her desk.
- **When is she free?** Here, when her phone is READY and is neither ringing nor in a call. An always-connect caller doesn't push another caller off the line.
- **How long is a repeat call held against a number?** Here, until midnight. A caller who has better business in the afternoon keeps the morning's score, and so does a colleague who shares the number.

## Rules that must always hold
1. Ordinary calls never ring my phone more often than the day's allowance, even if they come at once or the server crashes.
2. People on my always-connect list ring through whenever I'm free, and cost me none of the allowance.
3. At the same hour, having more interruptions left never raises the bar.
4. Calling again never gets anyone a better score than they had earlier that day, or than a first call would get.
5. A message that the caller was told is saved stays until I delete it.
6. I have one call at a time. Only that caller hears me, and no caller learns my accounts, their score or the bar.
7. My summary's "best in hindsight" really is the best that the allowance could have bought.
