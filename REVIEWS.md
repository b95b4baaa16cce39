# Reviews

## 2027-01-09, at 7aad2dc: no bug found
What I tried, on the built program:
- About 86,000 random profiles and recordings, against a new model of README.md and NOTES.md. They mixed layers, chords, tap-or-hold, macros, `while held` and key times, with many ties and with times up to 10^15. Every row's time, event and delay agreed, as did the keys left down, `--poll`'s list and the exit code. I read the reasons only in cases made by hand.
- Odd text: a byte order mark, mixed line ends, UTF-16, control characters, malformed and huge numbers, names such as `layer`, `hold` and `while`, empty files, a profile given twice, and a recording cut short.
- A linked profile, a folder, closed input and output, wrong options, and the program piped into itself.
- A million inputs: spread out, all in one millisecond, with key times, and with very long hold and chord times. Each took under 1.5 s and 800 MB.

### For the owner to decide
The first is a limit of `--poll`, and README.md or NOTES.md allows the rest. Each could mislead someone who writes a profile. In the inputs, a comma stands for a new line.

1. **`--poll` says "misses nothing" when a game could miss a combination.** It looks at one key at a time. With `key-time 17`, `a = shift` and `b = x`, the presses `0 down a, 103 down b, 104 up a, 150 up b` have both keys down for just 1 ms. A game that polls at 102 and 119 sees x without shift, but `--poll 17` exits with 0. Should it list short overlaps, or say less?
2. **Two buffered presses of a macro can give one stroke.** With `key-time 17`, `l = tap tab hold shift`, and a macro on y that does `tap f for 20`, the presses `0 down l, 10 down y, 40 up y, 100 down y, 130 up y, 300 up l` send f once, from 200 to 220. `--poll 17` says "misses nothing", and only `--all` has rows for the lost stroke.
3. **The buffer can swallow a long press.** With the same l, and a macro `while held` on x that does `wait 10, tap f for 20`, the presses `0 down l, 10 down x, 150 up x, 300 up l` send no f, though x was down for 140 ms. The run starts and stops at 200. Likewise a plain key that's held from 10 to 180 is down for 0 ms, unless it has a key time.
4. **With a key time, a stopped macro can go on firing.** With `key-time 17`, and a macro `while held` on x that taps f five times, 5 ms apart, `0 down x, 16 up x` stops the run at 16. But f still goes down at 34, 68 and 102, since those strokes were already held back. Any dodge would wait behind them.
5. **A chord can be a hold after 1 ms.** With `chord-time 80` and `a+b = tap x hold y after 40`, the presses `0 down a, 50 down b, 51 up b` send y, as "a+b held for 40 ms". And with `chord-time 0` no chord ever fires, even for presses in the same millisecond. Neither profile gets a warning.
6. **A stop can cut a timed tap short.** A `tap f for 20` that's stopped after 3 ms has f down for 3 ms, which a game could miss. This is the open question in NOTES.md.

## 2027-01-09, at f54e4d7: one answer that NOTES.md rules out
I looked where the review above didn't. What I tried, on the built program:
- The reasons of 20,000 random replays (550,000 rows), checked against the presses and the profile: the buttons, layers and times that they name, and that their waits account for the delay.
- The same replays with the profile's lines shuffled, every name changed to a word such as `hold` or `after`, the times scaled and shifted, the recording cut short or played twice, and without `--all`. Each changed only as it should.
- Large profiles: 50,000 layers and macros, 2,000 buttons held at once, and four million macro moves (about a second and 1 GB). A million inputs took 1.2 s with 286 chords, and 18 s with all 4,083 chords of 12 buttons.
- A writer and a reader that each stall for 70 s, named and non-blocking pipes, a terminal, a file name that isn't UTF-8, and odd or repeated options.

In the inputs below, a comma stands for a new line.

### Bug: a tap can last 460 ms, where NOTES.md says 0
- **Input:** examples/handheld.profile, with `0 down l, 10 down start, 50 up l, 600 up start`.
- **The right answer, by NOTES.md:** tab goes down and up at 50, since "With no key time, a tap lasts 0 ms".
- **What it did:** tab is down from 50 to 510, and is still down when ctrl+s is sent. A quick roll shows it too: `0 down l, 40 down a, 50 up l, 200 up a` has tab down for 40 ms.
- **That note's next sentence fails too,** on "any press that's over before it leaves the buffer". With `0 down start, 400 down up, 410 down l, 420 up up, 700 up start, 800 up l`, the press is over at 420 and leaves the buffer at 500, but w is down from 500 to 610.

The note may be what's wrong. README.md says that releases wait behind an undecided press, and that inputs take effect in order, and the program does just that. Both can't hold for these inputs.

### For the owner to decide
1. **A tap's keys are still down for a press that's rolled into it.** With `key-time 17`, `a = tap ctrl+c hold alt` and `b = w`, the presses `0 down a, 40 down b, 50 up a, 90 up b` have ctrl and w down together from 50 to 67. So the game gets ctrl+w, though a was only tapped. With `a = tap e hold alt` and `b = e`, the same presses give one stroke of e for two. `--poll 17` says "misses nothing" for both. Should a tap end before the presses that waited behind it? That would settle the first half of the bug above too, but the last ticket's cases have a buffered release inside a tap.
2. **A second button for an open layer moves it to the top.** With `l = layer nav`, `m = layer items` and `r = layer nav`, the presses `0 down l, 10 down m, 20 down r, 50 up r` show `(layers: base nav items nav)` at 20. nav outranks items until 50, and then drops below it again. README.md says that layers stack "in the order that they're opened", and NOTES.md only that such a layer stays open.
3. **Two messages mislead.** `a = hold shift` gets "unknown key 'hold' (declare it with 'keys')", but no key can have that name. And README.md's `(echo 'key-time 17'; cat PROFILE)` spoils a profile that begins with a byte order mark: line 2 is refused for a word that can't be seen.
