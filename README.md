# Layers Under the Buttons

A handheld computer has a dozen buttons, and has to stand in for a whole keyboard. A *profile* says how: a button can mean one key when it's tapped, open a layer of other meanings when it's held, join others in a chord, or start a macro.

`layers` lets a profile's maker try it without a handheld or a game. It replays a file of timed button presses through the profile, and prints the key events that a game would receive, the reason for each, and the delay that the profile introduced.

## A first example
In [examples/first.profile](examples/first.profile), the button a is the space bar. The button l is the tab key if it's tapped, but if it's held, it opens a layer in which a is the key 1.

```
buttons a l

layer base
  a = space
  l = tap tab hold layer items

layer items
  a = 1
```

[examples/first.presses](examples/first.presses) says when each button goes down and comes up, in milliseconds.

```
# Press a by itself, and then tap l.
0 down a
60 up a
100 down l
180 up l

# Hold l and press a, but let go of l first.
300 down l
450 down a
600 up l
650 up a
```

Build the command with `stet release -o out/layers`, and give it the two files:

```
$ out/layers examples/first.profile examples/first.presses
time  event       delay  reason
   0  down space      0  a pressed in base
  60  up space        0  a released, ending its press in base
 180  down tab       80  l tapped for 80 ms in base
 180  up tab          0  l released, ending its tap in base
 500  down 1         50  a pressed in items; buffered until l was decided
 650  up 1            0  a released, ending its press in items

6 key events, delayed by at most 80 ms.
No key remains pressed.
```

The tap is sent at 180, since only its release shows that it isn't a hold. The next press of l becomes a hold after 200 ms, so the press of a at 450 has to wait until 500 for its meaning. The release of a still lets go of 1, though the layer has closed by then.

## Running it
The command is `layers [--all] [--poll MS] PROFILE [PRESSES]`. With no file of presses, it reads them from standard input.

Times and delays are in milliseconds. A delay counts from the press or release behind the event, and from the first press of a chord. A macro's events all have the delay of its start. An event that's held back for a [key time](#games-that-poll) adds that to its delay.

`--all` adds what the game doesn't hear of, such as a change of layers, or a key that stays down because another button or a macro holds it:

```
$ printf '0 down l\n300 up l\n' | out/layers --all examples/first.profile
time  event                 delay  reason
 200  (layers: base items)    200  l held for 200 ms in base
 300  (layers: base)            0  l released, ending its hold in base

0 key events.
No key remains pressed.
```

`--poll` checks the events for [a game that polls](#games-that-poll).

The command exits with 1 for a mistake in either file, and names the line. A wrong option or an unreadable file gives 2, output that can't be written gives 3, and anything that `--poll` lists gives 4.

## Presses
Each line is `TIME down BUTTON` or `TIME up BUTTON`. Times never decrease, and each button goes down and up by turns. In both kinds of file, `#` begins a comment, and indentation doesn't matter.

## Profiles
A profile has its settings first, and then its layers and macros in any order. [examples/handheld.profile](examples/handheld.profile) is one for a whole handheld. With [examples/fight.presses](examples/fight.presses), it prints [examples/fight.out](examples/fight.out).

| Setting | Meaning |
|-|-|
| `buttons a b l r` | The handheld's buttons. |
| `keys mouse1` | Outputs to add to [the standard keys](src/key_names.stet). |
| `hold-time 200` | How long a press takes to become a hold. This is the default. |
| `chord-time 50` | How long a chord's first press waits for the rest. This is the default. If it's 0, any chord is a mistake. |
| `key-time 17` | The least time that each key stays down, and stays up between presses, from 0 to 1000. The default is 0. |
| `key-time 40 esc tab` | Gives these keys their own time, higher or lower, whichever line comes first. |

| Under `layer NAME` | Meaning |
|-|-|
| `a = ctrl+c` | Holds these keys. They go down in order, and come up in reverse. |
| `a = layer nav` | Keeps that layer open until the release. |
| `a = macro dash` | Starts that macro. |
| `a = macro burst while held` | Starts that macro, and stops it at the release. |
| `a = none` | Does nothing, whatever the lower layers say. |
| `a = tap esc hold layer nav` | Does one thing if it's released before the hold time, and another if not. Each is any of the above, but a tap can't open a layer or use `while held`. |
| `… after 150` | Gives this hold its own time. It goes after any `while held`, and before any `or`. |
| `… or press` | It's also a hold as soon as another button goes down. |
| `… or tap` | It's also a hold as soon as another button has gone down and come up. |
| `a+b = …` | A chord of two or more buttons, with any of these meanings. |

| Under `macro NAME` | Meaning |
|-|-|
| `press shift`, `release shift` | Takes keys, or lets go of ones that this macro holds. |
| `tap ctrl+c`, `tap w for 40` | Presses keys and releases them, at once or after that long. |
| `wait 30` | Pauses. |

**Layers.** The first layer is always open. Others stack on it in the order that they're opened, and a button takes its meaning from the highest one that binds it. No layer stays open after its button is up, but one that two buttons hold stays open until both are. A second button for an open layer puts it on top until that button is up, and `--all` lists it at both places, as in `(layers: base nav items nav)`.

**Chords.** The buttons may go down in any order, and the longest completed chord wins. The wait ends as soon as no longer one is possible: when one of its buttons comes up, an outside button goes down, or the time runs out. The first release ends the chord.

**The buffer.** While a press is undecided, later presses and releases wait behind it. Each one's timers count from when it really happened, so waits don't add up. Inputs then take effect in order, with one exception: a tap's keys go down and come straight up, in reverse, before any other buffered input takes effect. The same goes for a chord's tap.

**Macros.** Each press starts a new run, which goes on to its end whatever the buttons do, and then lets go of anything that it still holds. Runs may overlap, and the buffer doesn't hold them up.

With `while held`, the run stops when its own press's release takes effect, which for a chord is the first release. The moves that are due in that millisecond are made, and the rest are skipped. The run lets go of any keys that it holds at once, last pressed first, with the release's delay and reason. Other runs go on, and holding the button for longer doesn't repeat the macro. [examples/burst.profile](examples/burst.profile) has `x = macro burst while held`:

```
$ printf '0 down x\n110 up x\n' | out/layers --all examples/burst.profile
time  event                delay  reason
   0  down f                   0  x pressed in base, starting macro burst
  20  up f                     0  20 ms into macro burst (x at 0)
 100  down f                   0  100 ms into macro burst (x at 0)
 110  (macro burst stops)      0  x released, ending its press in base
 110  up f                     0  x released, ending its press in base

4 key events, delayed by at most 0 ms.
No key remains pressed.
```

[NOTES.md](NOTES.md) has the finer rules.

## Games that poll
Many games read the keyboard once a frame, so they can miss a short press, or a short gap between two presses of one key. `--poll 17` lists each one that's shorter than 17 ms, and then exits with 4. It takes a time from 1 to 1000, and changes no event.

```
$ out/layers --poll 17 examples/handheld.profile examples/taps.presses
time  event       delay  reason
  80  down tab       80  l tapped for 80 ms in base
  80  up tab          0  l released, ending its tap in base
 125  down space     40  a pressed in base; waited 40 ms for a chord
 125  up space        0  a released, ending its press in base
 380  down tab       80  l tapped for 80 ms in base
 380  up tab          0  l released, ending its tap in base
 385  down w          0  up pressed in base
 500  up w            0  up released, ending its press in base

8 key events, delayed by at most 80 ms.
No key remains pressed.
A game that polls every 17 ms could miss:
  tab down for 0 ms at 80
  space down for 0 ms at 125
  tab down for 0 ms at 380
```

The cure is the setting `key-time 17`, which is the least time that each key stays down, and stays up between presses:

```
$ (echo 'key-time 17'; cat examples/handheld.profile) > out/paced.profile
$ out/layers --poll 17 out/paced.profile examples/taps.presses
time  event       delay  reason
  80  down tab       80  l tapped for 80 ms in base
  97  up tab         17  l released, ending its tap in base; held back 17 ms to keep tab down
 125  down space     40  a pressed in base; waited 40 ms for a chord
 142  up space       17  a released, ending its press in base; held back 17 ms to keep space down
 380  down tab       80  l tapped for 80 ms in base
 397  up tab         17  l released, ending its tap in base; held back 17 ms to keep tab down
 397  down w         12  up pressed in base; held back 12 ms behind up tab
 500  up w            0  up released, ending its press in base

8 key events, delayed by at most 80 ms.
No key remains pressed.
A game that polls every 17 ms misses no key event. Combinations of keys aren't checked.
```

The game gets the same key events in the same order. Each is held back until the one before it has been sent, and its own key's time has passed since that key last moved. Taps, holds, chords and layers are decided as they would be without it, and macros keep their own clocks. If a key is pressed faster than its time allows, the delay builds up for every key, until there's a pause.

## What's proved, and what's tested
The proofs cover every profile and recording, from after the files are read until before the table is printed. They take each press's meaning as given, so choosing that meaning is only tested.

**A profile's maker can rely on these, which are proved.**
- No key sticks. Once all buttons are up, the macros have ended and every event has been sent, no key remains pressed.
- A key is down just while some button, chord or macro holds it, and the game sees it go down and up by turns.
- A press does what it means and nothing else. Its release lets go of the same keys in reverse, or closes the same layer, even if the layers have changed since. For a chord, only the first release counts.
- No press is lost or counted twice. Inputs take effect in the order that they happened, except that a tap's keys come straight up, with no other key event between.
- Waits don't add up. Apart from key times, no delay is longer than the profile's longest hold time or chord time.
- Apart from key times, a macro makes each of its moves on time, until it ends or is stopped. Only a run `while held` can be stopped, and only by its own release. It then lets go of just the keys that it holds.
- No press of a key, or gap between its presses, is shorter than its key time. Key times keep the events in their order, and hold none back longer than they have to.
- `--poll N` finds every press and gap that's shorter than N, and no other. It looks at one key at a time, so a game could still miss two keys being down together.

**These are only tested.**
- The files are read correctly. That includes turning a macro's lines into moves, and giving each key its time from the `key-time` lines.
- A press gets the right binding or chord from the open layers, and is rightly a tap or a hold. It waits as long as the profile says, and is decided as early as it could be.
- Presses are decided the same with and without `while held` or `key-time`, and later inputs never change an earlier part of the replay.
- A stopped run lets go of its keys last pressed first.
- The table, the order of its rows, the reasons, `--poll`'s list and the summary are printed correctly, and the exit codes are right.

The tests compare random replays with a separate model that ticks once a millisecond, and keeps a real buffer and a queue for key times. They compare every printed row, with its delay and reason, the summary, and what `--poll` finds.

**Two rules are checked on every replay,** which would stop if one failed. No press or macro takes a key twice or lets go of one that it doesn't hold, and each layer and macro that's used exists. It isn't proved that a replay finishes.

**The proofs also cover some finer points.** Each press is decided under the layers whose presses haven't ended, in the order that they were opened. Given those layers, it's decided the same way whatever happens after the decision. Before any holding back, an input takes effect as soon as it and the presses before its turn are decided, so a tap's keys are down for 0 ms. Each event records its true delay, and what it waited for. Time never runs backward. The exact claims are on `run` in [src/replay.stet](src/replay.stet), `decide_ignores_future` in [src/gestures.stet](src/gestures.stet) and `check` in [src/polling.stet](src/polling.stet), and [src/rules.stet](src/rules.stet) defines their terms.

A million inputs through examples/handheld.profile take about a second, and 700 MB.
