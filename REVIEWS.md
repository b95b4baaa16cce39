# Reviews

## 2027-01-09, at 7aad2dc: no bug found
What I tried, on the built program:
- About 86,000 random profiles and recordings, against a new model of README.md and NOTES.md. They mixed layers, chords, tap-or-hold, macros, `while held` and key times, with many ties and with times up to 10^15. Every row's time, event and delay agreed, as did the keys left down, `--poll`'s list and the exit code. I read the reasons only in cases made by hand.
- Odd text: a byte order mark, mixed line ends, UTF-16, control characters, malformed and huge numbers, names such as `layer`, `hold` and `while`, empty files, a profile given twice, and a recording cut short.
- A linked profile, a folder, closed input and output, wrong options, and the program piped into itself.
- A million inputs: spread out, all in one millisecond, with key times, and with very long hold and chord times. Each took under 1.5 s and 800 MB.

### For the owner to decide
The first is a limit of `--poll`, and README.md or NOTES.md allows the rest. Each could mislead someone who writes a profile. In the inputs, a comma stands for a new line.

1. **`--poll` says "misses nothing" when a game could miss a combination.** It looks at one key at a time. With `key-time 17`, `a = shift` and `b = x`, the presses `0 down a, 103 down b, 104 up a, 150 up b` have both keys down for just 1 ms. A game that polls at 102 and 119 sees x without shift, but `--poll 17` exits with 0. Should it list short overlaps, or say less?
2. **Two buffered presses of a macro can give one stroke.** With `key-time 17`, `l = tap tab hold shift`, and a macro on y that does `tap f for 20`, the presses `0 down l, 10 down y, 40 up y, 100 down y, 130 up y, 300 up l` send f once, from 200 to 220. `--poll 17` says "misses nothing", and only `--all` has rows for the lost stroke.
3. **The buffer can swallow a long press.** With the same l, and a macro `while held` on x that does `wait 10, tap f for 20`, the presses `0 down l, 10 down x, 150 up x, 300 up l` send no f, though x was down for 140 ms. The run starts and stops at 200. Likewise a plain key that's held from 10 to 180 is down for 0 ms, unless it has a key time.
4. **With a key time, a stopped macro can go on firing.** With `key-time 17`, and a macro `while held` on x that taps f five times, 5 ms apart, `0 down x, 16 up x` stops the run at 16. But f still goes down at 34, 68 and 102, since those strokes were already held back. Any dodge would wait behind them.
5. **A chord can be a hold after 1 ms.** With `chord-time 80` and `a+b = tap x hold y after 40`, the presses `0 down a, 50 down b, 51 up b` send y, as "a+b held for 40 ms". And with `chord-time 0` no chord ever fires, even for presses in the same millisecond. Neither profile gets a warning.
6. **A stop can cut a timed tap short.** A `tap f for 20` that's stopped after 3 ms has f down for 3 ms, which a game could miss. This is the open question in NOTES.md.
