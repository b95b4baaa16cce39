# Layers Under the Buttons

`layers` replays timed button presses through a profile of layers, chords, tap-or-hold buttons and macros. It prints the key events that a game would receive, the reason for each, and the delay that the profile introduced.

Build it with `stet release -o out/layers`, and then:

```
$ out/layers examples/handheld.profile examples/fight.presses
time  event       delay  reason
  20  down r         20  a+b pressed in base; waited 20 ms for a chord
  90  up r            0  a released, ending the press of a+b in base
 350  down space     50  a pressed in base; waited 50 ms for a chord
 400  up space        0  a released, ending its press in base
1200  down 3         50  x pressed in items; buffered until l was decided
1260  up 3            0  x released, ending its press in items
2000  down shift      0  r pressed in base
2050  down space      0  y pressed in base, starting macro dash
2090  up space        0  40 ms into macro dash (y at 2050)
2250  up shift        0  200 ms into macro dash (y at 2050)

10 key events, delayed by at most 50 ms.
No key remains pressed.
```

Times and delays are in milliseconds. A delay counts from the press or release behind the event, and from the first press of a chord. A macro's events all have the delay of its start. An event that's held back for a key time adds that to its delay.

`--all` adds what the game doesn't hear of, such as a change of layers, or a key that stays down because another source holds it. With no file of presses, it reads standard input:

```
printf '0 down l\n30 down a\n60 up a\n90 up l\n' | out/layers --all examples/handheld.profile
```

It exits with 1 for a mistake in either file, and names the line. A wrong option or an unreadable file gives 2, output that can't be written gives 3, and anything that `--poll` lists gives 4.

## Games that poll
Many games read the keyboard once a frame, so they can miss a short press, or a short gap between two presses of one key. `--poll 17` lists each one that's shorter than 17 ms, and then exits with 4. It takes a time from 1 to 1000, and changes no event.

```
$ out/layers --poll 17 examples/handheld.profile examples/taps.presses
time  event       delay  reason
  80  down tab       80  l tapped for 80 ms in base
  80  up tab          0  l released, ending its tap in base
 125  down space     40  a pressed in base; waited 40 ms for a chord
 125  up space        0  a released, ending its press in base
 380  down tab       80  l tapped for 80 ms in base
 380  up tab          0  l released, ending its tap in base
 385  down w          0  up pressed in base
 500  up w            0  up released, ending its press in base

8 key events, delayed by at most 80 ms.
No key remains pressed.
A game that polls every 17 ms could miss:
  tab down for 0 ms at 80
  space down for 0 ms at 125
  tab down for 0 ms at 380
```

The cure is the setting `key-time 17`, which is the least time that each key stays down, and stays up between presses:

```
$ (echo 'key-time 17'; cat examples/handheld.profile) > out/paced.profile
$ out/layers --poll 17 out/paced.profile examples/taps.presses
time  event       delay  reason
  80  down tab       80  l tapped for 80 ms in base
  97  up tab         17  l released, ending its tap in base; held back 17 ms to keep tab down
 125  down space     40  a pressed in base; waited 40 ms for a chord
 142  up space       17  a released, ending its press in base; held back 17 ms to keep space down
 380  down tab       80  l tapped for 80 ms in base
 397  up tab         17  l released, ending its tap in base; held back 17 ms to keep tab down
 397  down w         12  up pressed in base; held back 12 ms behind up tab
 500  up w            0  up released, ending its press in base

8 key events, delayed by at most 80 ms.
No key remains pressed.
A game that polls every 17 ms misses no key event. Combinations of keys aren't checked.
```

The game gets the same key events in the same order. Each is held back until the one before it has been sent, and its own key's time has passed since that key last moved. Taps, holds, chords and layers are decided as they would be without it, and macros keep their own clocks. If a key is pressed faster than its time allows, the delay builds up for every key, until there's a pause.

## Presses
Each line is `TIME down BUTTON` or `TIME up BUTTON`. Times never decrease, and each button goes down and up by turns. In both kinds of file, `#` begins a comment, and indentation doesn't matter.

## Profiles
[examples/handheld.profile](examples/handheld.profile) is a whole one. Settings come first, and then layers and macros in any order.

| Setting | Meaning |
|-|-|
| `buttons a b l r` | The handheld's buttons. |
| `keys mouse1` | Outputs to add to [the standard keys](src/key_names.stet). |
| `hold-time 200` | How long a press takes to become a hold. This is the default. |
| `chord-time 50` | How long a chord's first press waits for the rest. This is the default. If it's 0, any chord is a mistake. |
| `key-time 17` | The least time that each key stays down, and stays up between presses, from 0 to 1000. The default is 0. |
| `key-time 40 esc tab` | Gives these keys their own time, higher or lower, whichever line comes first. |

| Under `layer NAME` | Meaning |
|-|-|
| `a = ctrl+c` | Holds these keys. They go down in order, and come up in reverse. |
| `a = layer nav` | Keeps that layer open until the release. |
| `a = macro dash` | Starts that macro. |
| `a = macro burst while held` | Starts that macro, and stops it at the release. |
| `a = none` | Does nothing, whatever the lower layers say. |
| `a = tap esc hold layer nav` | Does one thing if it's released before the hold time, and another if not. Each is any of the above, but a tap can't open a layer or use `while held`. |
| `… after 150` | Gives this hold its own time. It goes after any `while held`, and before any `or`. |
| `… or press` | It's also a hold as soon as another button goes down. |
| `… or tap` | It's also a hold as soon as another button has gone down and come up. |
| `a+b = …` | A chord of two or more buttons, with any of these meanings. |

| Under `macro NAME` | Meaning |
|-|-|
| `press shift`, `release shift` | Takes keys, or lets go of ones that this macro holds. |
| `tap ctrl+c`, `tap w for 40` | Presses keys and releases them, at once or after that long. |
| `wait 30` | Pauses. |

**Layers.** The first layer is always open. Others stack on it in the order that they're opened, and a button takes its meaning from the highest one that binds it. A layer that two buttons hold stays open until both are up. A second button for an open layer puts it on top until that button is up, and `--all` lists it at both places, as in `(layers: base nav items nav)`.

**Chords.** The buttons may go down in any order, and the longest completed chord wins. The wait ends as soon as no longer one is possible: when one of its buttons comes up, an outside button goes down, or the time runs out. The first release ends the chord.

**The buffer.** While a press is undecided, later presses and releases wait behind it. Each one's timers count from when it really happened, so waits don't add up. Inputs then take effect in order, with one exception: a tap's keys go down and come straight up, in reverse, before any other buffered input takes effect. The same goes for a chord's tap.

**Macros.** Each press starts a new run, which goes on to its end whatever the buttons do, and then lets go of anything that it still holds. Runs may overlap, and the buffer doesn't hold them up.

With `while held`, the run stops when its own press's release takes effect, which for a chord is the first release. The moves that are due in that millisecond are made, and the rest are skipped. The run lets go of any keys that it holds at once, last pressed first, with the release's delay and reason. Other runs go on, and holding the button for longer doesn't repeat the macro. [examples/burst.profile](examples/burst.profile) has `x = macro burst while held`:

```
$ printf '0 down x\n110 up x\n' | out/layers --all examples/burst.profile
time  event                delay  reason
   0  down f                   0  x pressed in base, starting macro burst
  20  up f                     0  20 ms into macro burst (x at 0)
 100  down f                   0  100 ms into macro burst (x at 0)
 110  (macro burst stops)      0  x released, ending its press in base
 110  up f                     0  x released, ending its press in base

4 key events, delayed by at most 0 ms.
No key remains pressed.
```

[NOTES.md](NOTES.md) has the finer rules.

## What's proved, and what's tested
The proofs cover every profile and recording. They begin after the files are read, and stop before the table is printed. They take a press's meaning as given: choosing it is only tested.

**Keys and layers**
- Once all buttons are up, the macros have ended and every event has been sent, no key remains pressed.
- A key is down just while some button, chord or macro holds it. The game sees it go down and up by turns.
- A press does what it means and nothing else: it presses its keys in order, opens its layer, or starts its macro. Every press or chord is recorded, even if no key moves.
- A release undoes its own press and no other, even if the layers have changed. It lets go of the same keys in reverse, or closes the same layer. For a chord, only the first release counts.
- A tap's keys go down and come straight up, with no other key event between. Before any holding back for key times, that takes 0 ms.
- Above the first layer, the open layers are those whose presses haven't ended, in the order that they were opened. These are the layers used for the next press, and reported when the layers change.

**Macros**
- A run makes each of its moves on time, until it ends or is stopped.
- Only a `while held` run is stopped, and only by its own release, when that leaves the buffer. The moves that are due by then are made, and the rest are skipped.
- If any are skipped, the stop is recorded, and the run lets go of just the keys that it holds. If none is, the release does nothing.

**Order and delay**, before any holding back for key times
- No press is lost or counted twice. Inputs take effect in the order that they happened, but a tap's release goes with its press, and a running macro's moves fall between them. Time never runs backward.
- An input takes effect as soon as it's decided, and no sooner. If an earlier press is still undecided, it waits just until that one is decided, and names it. A tap's release only waits if its press does, and names the same press.
- An event's delay is the time from its input until that input took effect. It's never negative, and never more than the profile's longest hold time or chord time.
- Given the same open layers, a press is decided the same way whatever happens after the decision.

**Key times and `--poll`**
- Key events are sent in their order, and no press of a key, or gap between its presses, is shorter than its key time.
- Only key events are held back, and none is if every key's time is 0.
- An event is held back just until its own key's time has run out and the key event before it has been sent. The wait is added to its delay. It records which of the two it waited for, and never blames a key time of 0.
- `--poll N` finds every press and gap that's shorter than N, and no other, in the order that they begin. It finds none if every key's time is at least N. It looks at one key at a time, so even when it lists nothing, a game could miss two keys being down together.

The claims are on `run` in [src/replay.stet](src/replay.stet), `decide_ignores_future` in [src/gestures.stet](src/gestures.stet) and `check` in [src/polling.stet](src/polling.stet). [src/rules.stet](src/rules.stet) defines their terms.

It isn't proved that a replay finishes. These are checked on every replay, and the program would stop if one failed:
- No press or macro takes a key twice, or lets go of one that it doesn't hold.
- Each layer and macro that's used exists.

The rest is only tested:
- Reading the files, which includes turning a macro's lines into moves, and giving each key its time from the `key-time` lines.
- Which binding or chord a press gets from the open layers, and whether it's a tap or a hold.
- That a press waits as long as the profile says, and is decided as early as it could be.
- That presses are decided the same with and without `while held` or `key-time`.
- That later inputs never change an earlier part of the replay. The proof above is of one press at a time.
- The order in which a stopped run lets go of its keys.
- The table and the order of its rows, the wording of reasons and of `--poll`'s list, the summary, and the exit codes.

The tests compare random replays with a separate model that ticks once a millisecond and keeps a real buffer, and a queue for key times. They compare every printed row, with its delay and reason, the summary, and what `--poll` finds.

A million inputs through the example profile take about a second and a half, and 650 MB.
