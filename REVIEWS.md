# Reviews

## 2027-01-08, at 364807f
One bug. Unless it says otherwise, each case starts afresh at 10:00 on Friday 2027-01-08, with the built program.

### Bug: a call that never rings turns the next caller away
**Input.** She sends `ACCOUNT acme 100 +1100`, `ACCOUNT bolt 10 +1200`, `ALLOWANCE 1` and `READY`. Two gateway connections sign in. The first sends `CALL +1200 hi` and closes, and the second at once sends `CALL +1100 hi`.

**Right answer.** +1100 rings. README.md says that a call rings "if it reaches the bar in her hours while she's free and not out, and that number hasn't already interrupted her that day". Her phone hasn't rung all day, and NOTES.md says that a caller who hangs up during the save is refunded.

**What it did,** in 20 runs of 20. +1100 gets `OK voicemail`, and her phone never rings. STATUS shows `phone free` and `left 1`, the summary has `interruptions: 0 of 1` and 0 of 100 points, and CALLS shows:

    10:00 +1200 gone score=10 bar=1 (hi)
    10:00 +1100 spent score=100 bar=none (hi)

**A redial is turned away too,** however many interruptions are left. With `ALLOWANCE 5` and both calls from +1100, the second gets `OK voicemail` (20 runs of 20), and is logged as a `repeat` of an interruption that never happened:

    10:00 +1100 gone score=100 bar=1 (hi)
    10:00 +1100 repeat score=100 bar=1 (hi)

The second call has to come while the first is being saved or refunded, so this is rare on a fast disk. On a slow one, it's what a caller who hears nothing would do. In a scene with `set_disk_fault(:slow(20s))`, a caller who hung up after 3 seconds and redialed 3 seconds later was logged as `gone` and then `repeat`.

### For the owner to decide
I saw each of these. They look deliberate, or the documents allow them, but they could hurt her.
1. **FORGET can't take back a low score** (the open question in NOTES.md). Send `IMPORT 2027-01-07 14:00 +1100 hi`, `ACCOUNT acme 100 +1100`, `FORGET +1100`, and the same IMPORT again. The new call scores 0, and with `ALLOWANCE 1` the bar is 1 where it could be 100. So a phone log that's imported before the book is filled in can never be put right, and README.md doesn't say which to do first. Likewise, a caller who scored 0 this morning stays at 0 all day after she adds their account and forgets them. The ticket says that the next call "is taken as its first".
2. **Strangers can find out her accounts, and use up her day.** With no history and `ALLOWANCE 2`, a stranger who says "globex" gets voicemail, and two who say "acme" both ring. Acme's own number is then `spent`.
3. **The bar saves interruptions for callers who can't use one.** With `ALLOWANCE 1` and one past call from +1100 at 14:00, worth 100, the bar stays at 100 after `ALWAYS +1100`, and a call worth 40 is `low`. It also stays after `DROP account acme`. README.md doesn't suggest FORGET for either.
4. **Callers at voicemail can take every connection.** With the server held to 256 open files, 159 of them did, and an always-connect call then got `ERR full` while she was free. The five minutes for a message start again at each line, so a caller who keeps sending SAY keeps their place.
5. **Punctuation splits a name into words,** though README.md and NOTES.md say that it's ignored. `macy's`, `I.B.M.` and `wal-mart` aren't found in "Macys", "IBM" and "Walmart", while `won` is found in "I won't". Nor is a name found in text without spaces, as `トヨタ` in "トヨタの件です".
6. **A new allowance rewrites today's summary.** A day that won 5 of 9 points with `ALLOWANCE 1` shows 5 of 14 after `ALLOWANCE 5`, and its `regret` becomes `right`. She can't set tomorrow's allowance without that.
7. **A call with no place in the log can't ring, and the summary doesn't miss it.** After 50 calls while she was away, her best account's 51st went to voicemail while she was free. The summary said that 0 points were possible.

### What else I tried
- **Rules:** 9,000 random commands and calls, with restarts and a change of day, against a separate model with exact fractions. Every score, bar, verdict and hindsight total agreed. I also tried the edges of dates, times and allowances, one account's name inside another's, the ring's timeout, and the summary at 17:00 and at midnight.
- **Callers:** ones who reset, hang up at once or flood her with speech, and 5,000 at once. With 20 full days logged, those took 40 seconds to screen, but an always-connect call still rang at once.
- **Crashes and files:** eight kills while busy lost no confirmed message, and the allowance held. A second server, and a journal that's cut short, damaged or missing, are refused. A linked folder works, and a file that can't grow gives `ERR down`. When I moved the data folder aside and put a copy in its place, the running server confirmed one more message, which the copy lacked, and then gave `ERR down`.
- **Piped input:** 15,000 IMPORTs with CRLF, with and without a line that's too long. BOOK and PLANS can be fed to a new server, except that a plan made for `today` by a line of nearly 2,048 bytes comes back too long.
- **The fullest log:** 366 days of 3,000 calls, with lines of about 120 bytes. It took 170 MB and restarted in under a second, and no command took over 60 ms. I didn't try it with the longest lines.

## 2027-01-08, at 0e6c8a6
One bug, which takes a disk error. The code hasn't changed since the review above, so its bug and its list still stand. Each case starts afresh at 10:00 on Friday 2027-01-08, with the built program, unless it says otherwise.

### Bug: one failed save leaves a call that never rang logged as `rang`, for good
**Input.** She sends `ACCOUNT acme 100 +1100` and `READY`. The disk is made to fail just its second sync from then on, with `strace -f -p PID -e inject=fsync,fdatasync:error=EIO:when=2` (or `set_disk_fault(:error_after(1))` in a scene). A gateway sends `CALL +1100 hi` and `HANGUP` in one write. Two seconds later the disk is well, and a change of hers gets `OK`. Then another gateway sends `CALL +1100 hi`.

**Right answer.** The first call is `gone` and costs nothing, and the second rings, as in 10 runs of 10 without the error. NOTES.md says, "If the caller has hung up by then, it's refunded and logged as `gone`". The only lost interruption that it allows is in a crash, and the server didn't stop.

**What it did,** in 10 runs of 10, and once with ENOSPC. The second call gets `OK voicemail`, and her phone never rings. Yet the summary has `interruptions: 1 of 5` and 100 of 100 points, and marks the first call `right`. CALLS shows:

    10:00 +1100 rang score=100 bar=1 (hi)
    10:00 +1100 repeat score=100 bar=1 (hi)

She's told nothing, though the server's own log has a line about it. Unlike the bug above, the second call needn't race with the first.

### For the owner to decide
I saw each of these. They look deliberate, or the documents allow them, but they could hurt her.
1. **A phone log that's imported newest first gets the wrong scores, for good.** After `ACCOUNT acme 10 +1100`, `DEAL acme renewal 90` and `ALLOWANCE 1`, import `2027-01-07 16:00 +1100 thanks` and then `2027-01-07 14:00 +1100 the renewal`. The 14:00 call scores 10 and the bar is 10, where the other order gives 100 for both. Phones usually list calls newest first, and only NOTES.md says that the order matters.
2. **A caller she never spoke to is shut out for the day, and counts as points won.** If +1100's line drops as her phone starts to ring, the redial goes to voicemail with four interruptions left, and the summary gives 100 of 100. A kill or a SIGTERM during the save does the same, without her seeing any ring. NOTES.md says only that the interruption is lost.
3. **One day's junk raises the bar for 20.** With 20 days of history and a bar of 1, I added 200 strangers who said "acme" (worth 100) at 16:55 yesterday. The bar became 49 with five interruptions left, in every row of BARS, and an account worth 40 went to voicemail. Undoing it takes a FORGET for each number.
4. **The bar misjudges regulars.** With `ALLOWANCE 2` and one past call from +1100 at 14:00, worth 100, the bar is 100 once +1100 has rung today, though they can't ring again. So a call worth 40 is `low`. The other way, a caller worth 100 who came at 14:00 on all 20 days gives a bar of only 65 for her one interruption.
5. **A full disk looks like a quiet day.** In a scene, a call that should have rung went to voicemail, while STATUS showed `phone free`, `left 2` and `bar 1`, and the summary left the call out. DELETE got `ERR down` too.
6. **A line over 2,048 bytes ends its connection.** A MESSAGE of 410 words is lost, with no second try, though the caller has five minutes. An always-connect CALL that long neither rings nor is logged. Her own long SAY ends the call and leaves her away.
7. **Withheld callers share 50 messages a day.** After 50 junk ones, the next withheld caller got `ERR full`, and a withheld number never rings.
8. **The documents leave out four small things.** The forecast takes a number's first call *in her hours*, so calls at 08:00 and 14:00 count as one at 14:00. A gateway that signs in ahead of its call is closed after 60 seconds. Moving closing time back past the present sends no summary that day (in a scene). Accents count in a name, so `Nestlé` isn't found in "Nestle", and nor is `Işık` in "IŞIK".

### What else I tried
- **Upgrades:** data from the builds at f36250c and 1f9c286, each killed, lists the same under this one, and FORGET works on it. Going back is refused.
- **Everyone at once:** 13 runs of 12 callers and three phones that took over from each other, with FORGET and plans, for about 17,000 calls. No speech reached the wrong caller, no confirmed message was lost, and the allowance held. The rings matched the log, except for always-connect calls past a number's 50.
- **A slow disk, in the built program:** with each sync taking 4 seconds, an always-connect call rang and was answered within 10 ms.
- **Odd input:** 40,000 random commands, with the years 0000 and 9999, huge numbers and bad UTF-8, and then a kill. Nothing panicked, and BOOK, PLANS and BARS came back the same. I also tried names in other scripts, and speech that looks like a notice or like HTTP.
- **The longest lines:** 32 full days of them took under 8 minutes to import, 300 MB, and 2 seconds to restart. A call then took 60 ms to screen, and an always-connect call rang at once behind 200 others. I didn't fill all 366 days that way. With 60 short calls a day, 400 days took 15 seconds.
