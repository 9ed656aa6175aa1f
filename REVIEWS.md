# Reviews

## 2027-01-08, at 364807f
One bug. Unless it says otherwise, each case starts afresh at 10:00 on Friday 2027-01-08, with the built program.

### Bug: a call that never rings turns the next caller away
**Input.** She sends `ACCOUNT acme 100 +1100`, `ACCOUNT bolt 10 +1200`, `ALLOWANCE 1` and `READY`. Two gateway connections sign in. The first sends `CALL +1200 hi` and closes, and the second at once sends `CALL +1100 hi`.

**Right answer.** +1100 rings. README.md says that a call rings "if it reaches the bar in her hours while she's free and not out, and that number hasn't already interrupted her that day". Her phone hasn't rung all day, and NOTES.md says that a caller who hangs up during the save is refunded.

**What it did,** in 20 runs of 20. +1100 gets `OK voicemail`, and her phone never rings. STATUS shows `phone free` and `left 1`, the summary has `interruptions: 0 of 1` and 0 of 100 points, and CALLS shows:

    10:00 +1200 gone score=10 bar=1 (hi)
    10:00 +1100 spent score=100 bar=none (hi)

**A redial is turned away too,** however many interruptions are left. With `ALLOWANCE 5` and both calls from +1100, the second gets `OK voicemail` (20 runs of 20), and is logged as a `repeat` of an interruption that never happened:

    10:00 +1100 gone score=100 bar=1 (hi)
    10:00 +1100 repeat score=100 bar=1 (hi)

The second call has to come while the first is being saved or refunded, so this is rare on a fast disk. On a slow one, it's what a caller who hears nothing would do. In a scene with `set_disk_fault(:slow(20s))`, a caller who hung up after 3 seconds and redialed 3 seconds later was logged as `gone` and then `repeat`.

### For the owner to decide
I saw each of these. They look deliberate, or the documents allow them, but they could hurt her.
1. **FORGET can't take back a low score** (the open question in NOTES.md). Send `IMPORT 2027-01-07 14:00 +1100 hi`, `ACCOUNT acme 100 +1100`, `FORGET +1100`, and the same IMPORT again. The new call scores 0, and with `ALLOWANCE 1` the bar is 1 where it could be 100. So a phone log that's imported before the book is filled in can never be put right, and README.md doesn't say which to do first. Likewise, a caller who scored 0 this morning stays at 0 all day after she adds their account and forgets them. The ticket says that the next call "is taken as its first".
2. **Strangers can find out her accounts, and use up her day.** With no history and `ALLOWANCE 2`, a stranger who says "globex" gets voicemail, and two who say "acme" both ring. Acme's own number is then `spent`.
3. **The bar saves interruptions for callers who can't use one.** With `ALLOWANCE 1` and one past call from +1100 at 14:00, worth 100, the bar stays at 100 after `ALWAYS +1100`, and a call worth 40 is `low`. It also stays after `DROP account acme`. README.md doesn't suggest FORGET for either.
4. **Callers at voicemail can take every connection.** With the server held to 256 open files, 159 of them did, and an always-connect call then got `ERR full` while she was free. The five minutes for a message start again at each line, so a caller who keeps sending SAY keeps their place.
5. **Punctuation splits a name into words,** though README.md and NOTES.md say that it's ignored. `macy's`, `I.B.M.` and `wal-mart` aren't found in "Macys", "IBM" and "Walmart", while `won` is found in "I won't". Nor is a name found in text without spaces, as `トヨタ` in "トヨタの件です".
6. **A new allowance rewrites today's summary.** A day that won 5 of 9 points with `ALLOWANCE 1` shows 5 of 14 after `ALLOWANCE 5`, and its `regret` becomes `right`. She can't set tomorrow's allowance without that.
7. **A call with no place in the log can't ring, and the summary doesn't miss it.** After 50 calls while she was away, her best account's 51st went to voicemail while she was free. The summary said that 0 points were possible.

### What else I tried
- **Rules:** 9,000 random commands and calls, with restarts and a change of day, against a separate model with exact fractions. Every score, bar, verdict and hindsight total agreed. I also tried the edges of dates, times and allowances, one account's name inside another's, the ring's timeout, and the summary at 17:00 and at midnight.
- **Callers:** ones who reset, hang up at once or flood her with speech, and 5,000 at once. With 20 full days logged, those took 40 seconds to screen, but an always-connect call still rang at once.
- **Crashes and files:** eight kills while busy lost no confirmed message, and the allowance held. A second server, and a journal that's cut short, damaged or missing, are refused. A linked folder works, and a file that can't grow gives `ERR down`. When I moved the data folder aside and put a copy in its place, the running server confirmed one more message, which the copy lacked, and then gave `ERR down`.
- **Piped input:** 15,000 IMPORTs with CRLF, with and without a line that's too long. BOOK and PLANS can be fed to a new server, except that a plan made for `today` by a line of nearly 2,048 bytes comes back too long.
- **The fullest log:** 366 days of 3,000 calls, with lines of about 120 bytes. It took 170 MB and restarted in under a second, and no command took over 60 ms. I didn't try it with the longest lines.
