# Notes

## What must always hold
1. Once all buttons are up, the macros have ended and any events that were held back have been sent, nothing remains pressed.
2. Releasing a button undoes what its press began, even if the layer has changed since.
3. A key that two sources hold stays down until both have let go.
4. The game never sees a key go down twice, or come up when it isn't down, and time never runs backward.
5. No input that waits in the buffer is lost. Only a tap's release takes effect out of order, and that changes neither how nor when any press is decided.
6. Before any holding back, no press waits longer than the profile's longest hold time or chord time. None is decided by something that hasn't happened yet.
7. No press of a key, and no gap between its presses, is shorter than its key time. So `--poll N` lists nothing when every key's time is at least N.
8. `key-time` never adds, drops or reorders a key event, and sends none later than rules 4 and 7 need. `--poll` changes no event.
9. A run of a macro is only stopped by the release of its own press, and only if that press's binding said `while held`. Until then, it does just what it would without `while held`.
10. When a tap means keys, no other key event comes between their going down and coming up, and with no key time that takes 0 ms. A key that another source holds stays down through it.

## Other rules
These are the rules that neither SPEC.md nor README.md gives.

**Time and the buffer**
- A time limit is exclusive: a release exactly at the hold time is a hold, and a press exactly at the chord time is too late.
- A hold time of 0 is accepted, and makes every press of that binding a hold.
- Within one millisecond, running macros go first, oldest first, and then inputs in the order of their lines, but for a tap's release.
- Buffered inputs don't keep their spacing, but all take effect as soon as they can. So a plain press that's over before it leaves the buffer, or before its wait for a chord ends, lasts 0 ms, unless its release has to wait behind another undecided press. And two presses can start a macro twice in one millisecond. Those runs share their keys, so the game gets one stroke, whatever the key time.
- Time goes on after the last input, so undecided presses are settled, macros finish and events that were held back are sent. Buttons and keys that are still down are listed, and aren't an error.

**Taps**
- A tap's release goes with its press. Its rows say "buffered until" just when the press's do, and name the same press. But its delay counts from the real release, and its button counts as down until then.
- Rule 10 doesn't cover macros. Other events can come inside a macro that a tap starts, and inside a macro's `tap … for`.

**Chords**
- A chord's hold time counts from its first press. So if the hold time is shorter than the chord time, a slowly completed chord is a hold however soon it's released.
- A layer that binds a button by itself, even to `none`, hides the lower layers' chords that use that button.
- A button that's already down when a chord's first press is handled can't join that chord, and no press waits for it.
- The release of an outside button doesn't break a chord. It takes effect after the chord does.
- After a chord's first release, its other buttons do nothing until they're pressed again.

**Stopped runs**
- A run `while held` always makes its moves at 0 ms. If its button never comes up, it runs to its end, once.
- A release only stops a run that has a key left to move, which includes one that it still holds. So during a last `wait` with no key held, the release does nothing.
- A stop takes back none of the run's events that are being held back for a key time, and the keys that it lets go of get their key time too.

**Key times and `--poll`**
- A new press of a key that's only being kept down for its key time is a separate stroke.
- `--poll` lists presses and gaps in the order of the events that begin them. It leaves out a press that never ends, and the time before a key's first press or after its last.

**Rows and reasons**
- With `--all`, every press or chord has a row when it takes effect, even if it starts a macro that waits first. A release that has no key or layer to let go of, and no run to stop, has none.
- Rows in parentheses are never held back, and hold nothing back. Rows with equal times keep the order that they'd have without `key-time`.
- A buffered input's reason names the press whose decision let it go. If several were decided in that millisecond, it names the first.
- If several other sources hold a key, its reason names any one of them.
- If an event's own key's time and the key event before it hold it back equally, its reason names its own key. But a key whose time is 0 is never the reason, so then it names the key event before it.

**Reading the files**
- A line ends with LF, CR LF or a lone CR. Byte order marks are ignored at the very start of any line, in profiles and in presses.
- Names are case-sensitive, and made of ASCII letters, digits, `_` and `-`. The only reserved words are `none`, `layer`, `macro`, `tap` and `hold`, which no key can be called. Wherever one of those is read as a key, the mistake says that it's reserved.
- Every time is a whole number of milliseconds. But for a key time, each time in a file, and each macro's length, can be up to 10^15, so that sums can't overflow.
- It's a mistake to give the hold time, the chord time or the general key time twice, to give one key's time twice, even on one line, or to give a time to a key that's neither standard nor declared above.
- Only the first mistake in a file is reported, and then no events are printed. A missing layer or macro only counts once every line has been understood, since a broken line may have been meant to define it.
- With `chord-time 0`, the mistake is reported at the first chord's line, even if no button opens its layer.
