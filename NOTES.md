# Notes

## Open questions about the spec
- **Should a layer be able to stay on after its button is up?** Not here. The spec says that a release undoes what its press began, so there are no toggles and no one-shot layers.
- **Should a release stop a macro?** Not here. The spec speaks of buttons being up *and* macros having ended, so a macro outlives its button, and always runs to its end.
- **How long should a tapped key stay down?** A tap is only known at its release, so its key goes down and up in the same millisecond. So does that of any press that's over before it leaves the buffer, or before its wait for a chord ends. A game that polls once a frame could miss that. Stretching it would change what overlaps, so that's left to the profile, which can tap a macro.
- **Should buffered presses keep their spacing?** Not here. They all take effect as soon as they can, so that waits don't add up. Two separate presses of a macro can then start it twice in the same millisecond. The runs share their keys, so the game gets one stroke where the player made two.
- **Should a chord's hold time count from its last press?** Not here. It counts from the first, like the chord's delay. So if the hold time is shorter than the chord time, a slowly completed chord is a hold however soon it's released.

## What must always hold
1. Once all buttons are up and the macros have ended, nothing remains pressed.
2. Releasing a button undoes what its press began, even if the layer has changed since.
3. A key that two sources hold stays down until both have let go.
4. The game never sees a key go down twice, or come up when it isn't down, and time never runs backward.
5. Presses that wait in the buffer are neither lost nor reordered.
6. No press waits longer than the profile's longest hold time or chord time, and none is decided by something that hasn't happened yet.

## Other rules
- A time limit is exclusive: a release exactly at the hold time is a hold, and a press exactly at the chord time is too late.
- Within one millisecond, running macros go first, oldest first, and then inputs in the order of their lines.
- A layer that binds a button by itself, even to `none`, hides the lower layers' chords that use that button.
- A button that's already down when a chord's first press is handled can't join that chord, and no press waits for it.
- The release of an outside button doesn't break a chord. It takes effect after the chord does.
- After a chord's first release, its other buttons do nothing until they're pressed again.
- A layer that two buttons hold stays open until both are up.
- If several other sources hold a key, its reason names any one of them.
- A buffered input's reason names the press whose decision let it go. If several were decided in that millisecond, it names the first.
- With `--all`, every press or chord has a row when it takes effect, even if it starts a macro that waits first. A release that has no key or layer to let go of has none.
- Time goes on after the last input, so undecided presses are settled and macros finish. Buttons and keys that are still down are listed, and aren't an error.
- A line ends with LF, CR LF or a lone CR.
- Names are case-sensitive, and made of ASCII letters, digits, `_` and `-`. No key can be called `none`, `layer`, `macro`, `tap` or `hold`.
- Each time, and each macro's length, is a whole number of milliseconds up to 10^15, so that sums can't overflow.
- Only the first mistake in a file is reported, and then no events are printed. A missing layer or macro only counts once every line has been understood, since a broken line may have been meant to define it.
