# Notes

## Open questions about the spec
- **Should a hold time of 0 be a mistake too?** With `hold-time 0` or `after 0`, even `0 down a, 0 up a` is a hold, so the tap can never happen, much as a chord can't with `chord-time 0`. Here it's accepted, since the button still works as its hold.

## What must always hold
1. Once all buttons are up, the macros have ended and any events that were held back have been sent, nothing remains pressed.
2. Releasing a button undoes what its press began, even if the layer has changed since.
3. A key that two sources hold stays down until both have let go.
4. The game never sees a key go down twice, or come up when it isn't down, and time never runs backward.
5. Presses that wait in the buffer are neither lost nor reordered.
6. Before any holding back, no press waits longer than the profile's longest hold time or chord time. None is decided by something that hasn't happened yet.
7. No press of a key, and no gap between its presses, is shorter than its key time. So `--poll N` lists nothing when every key's time is at least N.
8. `key-time` never adds, drops or reorders a key event, and sends none later than rules 4 and 7 need. `--poll` changes no event.
9. A release stops only the run that its own press began, and only if that press's binding said `while held`.
10. Until it's stopped, a run does just what it would without `while held`.
11. No other key event comes between a tap's keys going down and coming up, and with no key time a tap lasts 0 ms. A key that another source holds stays down through it.
12. A tap's release is the only input that takes effect out of order, and that changes neither how nor when any press is decided.

## Other rules
- No layer stays on after its button is up, so there are no toggles and no one-shot layers.
- A run of a macro `while held` stops when its release leaves the buffer, after the moves that are due in that millisecond. So its moves at 0 ms are always made. If its button never comes up, it runs to its end, once.
- A run has moves left while it holds a key, even if its only remaining line is a `wait`. With no key to move, a last `wait` doesn't count, and a release during it has no row.
- Stopping a run takes back none of its events that are being held back for a key time. The keys that it lets go of get their key time too.
- `while` and `held` aren't reserved, so a key, a button, a layer or a macro can have either name.
- Buffered presses don't keep their spacing, but all take effect as soon as they can. Two presses of a macro can then start it twice in the same millisecond. The runs share their keys, so the game gets one stroke, whatever the key time.
- A chord's hold time counts from its first press. So if the hold time is shorter than the chord time, a slowly completed chord is a hold however soon it's released.
- A plain press that's over before it leaves the buffer, or before its wait for a chord ends, can last 0 ms. It lasts longer if its release has to wait behind another undecided press.
- The delay of a tap's release counts from the real release. Its rows say "buffered until" just when the tap's own press does, and name the same press.
- Rule 11 is about a tap of keys. A tap that starts a macro lets it run to its end, and other events can come inside a macro's `tap … for`.
- A tapped button counts as down until its real release, so it can't join a chord that began before then.
- A new press of a key that's only being kept down for its key time is a separate stroke.
- If an event's own key's time and the key event before it hold it back equally, its reason names its own key. But a key whose time is 0 is never the reason, so then it names the key event before it.
- With `--all`, rows in parentheses are never held back, and hold nothing back. Rows with equal times keep the order that they'd have without `key-time`.
- It's a mistake to give the general key time twice, to give one key's time twice, even on one line, or to give a time to a key that's neither standard nor declared above.
- `--poll` lists presses and gaps in the order of the events that begin them. It leaves out a press that never ends, and the time before a key's first press or after its last.
- A time limit is exclusive: a release exactly at the hold time is a hold, and a press exactly at the chord time is too late.
- Within one millisecond, running macros go first, oldest first, and then inputs in the order of their lines, but for a tap's release.
- A layer that binds a button by itself, even to `none`, hides the lower layers' chords that use that button.
- With `chord-time 0`, the mistake is reported at the first chord's line, even if no button opens its layer.
- A button that's already down when a chord's first press is handled can't join that chord, and no press waits for it.
- The release of an outside button doesn't break a chord. It takes effect after the chord does.
- After a chord's first release, its other buttons do nothing until they're pressed again.
- If several other sources hold a key, its reason names any one of them.
- A buffered input's reason names the press whose decision let it go. If several were decided in that millisecond, it names the first.
- With `--all`, every press or chord has a row when it takes effect, even if it starts a macro that waits first. A release that has no key or layer to let go of, and no moves to skip, has none.
- Time goes on after the last input, so undecided presses are settled, macros finish and events that were held back are sent. Buttons and keys that are still down are listed, and aren't an error.
- A line ends with LF, CR LF or a lone CR. Byte order marks are ignored at the very start of any line, in profiles and in presses.
- Names are case-sensitive, and made of ASCII letters, digits, `_` and `-`. No key can be called `none`, `layer`, `macro`, `tap` or `hold`, and wherever one of those is read as a key, the mistake says that it's reserved.
- A key time is a whole number of milliseconds from 0 to 1000, and `--poll` takes one from 1 to 1000. Each other time in a file, and each macro's length, can be up to 10^15, so that sums can't overflow.
- Only the first mistake in a file is reported, and then no events are printed. A missing layer or macro only counts once every line has been understood, since a broken line may have been meant to define it.
