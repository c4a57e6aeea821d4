# Wipers and Turn Signal

A game for long red lights. There are seven between you and home, and at each one the wipers and the
turn signal run at slightly different rates. Watch them for eight seconds, until the windshield fogs
over. Then mark on the timeline when they'll next strike together, and lock it in. The fog clears,
the wait plays out as ribbons, and the light turns green at the meeting. Later lights add a nodding
dog, and pairs in which one rhythm runs nearly twice as fast.

Click or drag on the timeline to mark it, or use the arrow keys and Enter. `?` lists the other keys.
At the end, "Challenge a friend" copies your result, with a link that races them against you over
the same seven lights. The browser keeps your best total, your first try and latest challenge at
each route, your name and whether the sound is on.

It's written in Stet, whose web pages are experimental. It has only been tried in Chromium.

    stet run --watch     # serves it at http://127.0.0.1:8080
    stet test            # runs the tests, many of which need Chromium
    stet test --scripts  # also runs the scripts in test/, which need Python 3.9 or later
    stet prove           # proves the claims
    stet release         # writes the site to site/dist

## First tries, replays and links

- The browser at once remembers the first mark that's locked in at each light of each route, even by
  a replay. Those marks are the route's *first try*, which is unfinished until it has counted toward
  the best. It counts as its seventh light is scored.
- A link to a route with an unfinished first try offers to carry it on. With no link, the page
  offers the first try that last got a mark, if that's unfinished. "Carry on" goes to the result of
  the last light that was locked in. "Take a new route" starts a random one, and erases nothing.
- A trip becomes a *replay* when it locks in a mark at a light that already has a first mark, from
  any tab. It's scored as usual, but never changes the best. Its summary and its shared result say
  so.
- Saved marks that are damaged are ignored, and cost no other route its marks. With storage full,
  the game can still be played to its summary. A mark that couldn't be saved is saved with the next
  one, and a first try whose total couldn't be saved stays unfinished.
- A trip is also a replay if a first mark turns out to differ from its own, as when two tabs lock in
  at the same moment. The title screen keeps up with what other tabs do.
- If a link's `route` isn't a number from 1 to 99999, the title screen says so, and the page
  otherwise acts as it does with no link.

**The limit:** only this browser knows what you've driven. In another browser, or with storage
cleared, every route is new. So is a route that was driven before the game kept first tries.

## Races

- **Sending.** The shared link has your name, if you gave one, and each light's points and mark, as
  in `?route=7&from=Ann&beat=84-86-62-62-94-96-76&marks=…`. A replay sends the first try's points
  and marks, or the route alone if that lacks a mark.
- **A mark is sealed** as four hex digits, in the link and in storage. A plain mark beside its
  points would give the meeting away, and so would its distance from the meeting.
- **A name** is trimmed, cut to 20 characters and shown as plain text. Without one, the sender is
  "Your friend". An emoji or a letter with its accents is one character. A name also stops at 1,000
  bytes, which only heaps of accents reach, so that no link can fill the storage.
- **Receiving.** Opening a link, or reloading it, makes it the route's *challenge*, in place of any
  earlier one, crash or no crash. The title screen gives its total whenever it's for that route, by
  a link or to carry on. A tab keeps to the challenge in its own link, even if the storage is full
  or another tab opens another. A tab without one follows the saved challenge.
- Opening your own link does replace a friend's challenge on that route, and opening theirs again
  brings it back.
- Unless `beat` is seven even numbers from 0 to 100, the title screen says that the challenge is
  damaged, and treats the link as the route alone. A link with no good route has no challenge.
  `from` without `beat` is ignored, and so is a saved challenge that's damaged.
- **Racing.** A trip races the challenge that it had when it was started or carried on. Each result
  gives the friend's points there and who leads so far. The summary says who won, and has a column
  of the friend's points. A replay shows no race. A new route has none, and erases nothing.
- **The friend's marks.** Each result of a race has a third flag, such as "Ann 15.00 s", at the
  friend's first mark, even one that scored 0. All three labels can be read wherever the flags
  stand. In the summary, each light's picture has a line there, and the key names the friend if any
  has.
- A friend's mark is left out if it can't be read, or wouldn't score their points at that light. The
  race goes on with no warning, as it does for an older link or saved challenge that has no marks.
- **Hearing back.** If a link's route has a challenge and a finished first try, "See who won" goes
  to that try's summary, and counts nothing again. "Start driving" is then a replay, so that screen
  says "Driving route 7 again would be a replay."

These must always hold:

- A race is between first tries. While the browser can save, no replay, reload or second tab changes
  the points that a player races with or sends.
- Nothing that's shared gives a meeting away, and the page shows a friend's points or mark at a
  light only once the player has their own result there.
- A friend's flag or line is at the very tick of their first mark, and that mark scores the points
  shown for them.
- A challenge, with its marks, never changes a deal, a first mark, the player's points or the best.
- A crash never puts an older challenge in place of one that was opened since, within the limits
  below.

**The limits:**

- Anyone can edit a link, so a challenge is taken on trust. Its name and points can be read in the
  address, too. Whoever runs the game's code can unseal the marks, but they could as well deal the
  route's meetings from its number.
- A crash hides the latest saves for a moment after the page next opens. The browser can't tell
  whether a link that's opened in that moment came after a hidden one, so **the device's clock
  decides.** If that has been set back since an earlier link to the route was opened, the earlier
  one may win. Reloading the link that you want mends it.
- A link may not be remembered if the storage is full, or if the browser is killed in the instant
  before the save reaches the disk.

## Screens

- **No button is cut off, and no screen scrolls sideways,** by touch or by mouse. That holds from
  280 pixels wide with the usual font, and from 360 with a font of up to 24 pixels.
- **The summary** shows both players' points whole at every width, with no sideways scrolling. From
  390 pixels up, with the usual font, its pictures are at least 200 wide.
- **On a screen that's wider than it is tall,** from 540 by 256 pixels up, the wipers, the signal,
  the dog and the timeline are in view together as each preview begins. The page scrolls to its top
  then, on any screen. On a short one, you may have to scroll down to a button.
- **In a contrast theme,** dark or light, the timeline, the summary's pictures and their key keep
  the game's colors on a dark ground. So each pole and line shows, and matches its entry in the
  legend or the key.

This must always hold: on each of those screens and themes, the player can see what they need to
play and to read a race.

## The rules

A tick is a twentieth of a second. The preview ends at 8 seconds, and the timeline at 24. The *wait*
runs from the end of the preview to the meeting.

These are proved, for every input. The proofs take the saved marks, the saved best and the challenge
as given. Reading and writing them, in a link or in the browser's storage, is only tested.

- **Each meeting is exact.** Periods and offsets are whole ticks. A round's meeting is a tick on
  which all of its rhythms strike, and there's no earlier one.
- **A round is used only if its meeting is after the preview and within the timeline.** Rhythms
  are accepted if their first meeting falls there, and refused otherwise.
- **An error is scored relative to the wait.** The miss is taken as a percentage of the wait and
  rounded up, and each 1% costs 2 of the light's 100 points, down to 0. Only an exact mark gets 100,
  and missing by a smaller share of the wait never scores less.
- **Every route can be driven.** Dealing never panics, and the dog is awake at just the fourth,
  sixth and seventh lights. Each light of a trip has the round that its route deals there.
- **Each step does its job.** Time passing, marking, watching again, locking in, skipping the wait
  and driving on each take effect when they suit the moment, and change nothing otherwise. Driving
  on keeps the route, and starts the next light from the beginning, with no mark.
- **There's no peeking.** Until a mark is locked in, the clock doesn't pass the end of the preview,
  and the timeline's tracks have no later strike, no ribbon and no period. A strike's sound is due
  only as the clock passes it. There's no result and no chime before the clock reaches the meeting.
- **Nothing is left out.** Each track has all of its own rhythm's strikes so far, then that rhythm's
  ribbon, and with the result its period. Up to the end of the timeline, a rhythm's sound is due
  whenever the clock passes one of its strikes.
- **There's no changing your answer.** A mark that's locked in stays put. A light can't be left
  before it's scored, and a guess that has been scored is never changed or lost during its trip.
- **The total is the sum of the lights' points.** It starts at 0, and changes only as a result is
  revealed, by that light's points. It's never over 700, which takes seven exact marks.
- **The summary comes only after seven scored lights,** and heading home then does lead to it. A new
  route can only be taken from there or from the title screen. No step is taken behind the title
  screen, help or summary.
- **Adding to a first try never changes or loses a first mark.** Marks are added at just the lights
  that have none, and locking one in always calls the code that saves it.
- **A second go makes a replay.** A trip becomes one if it locks in at a light that already has a
  first mark, or if an earlier light's first mark isn't its own, and not otherwise. It then stays a
  replay.
- **Carrying on keeps every first mark, and goes no further.** It goes to the result of the last
  one. A try can be carried on just when it has a mark and is unfinished.
- **Counting a trip never lowers the best total.** The new best is the greatest of the old one, the
  earlier totals and this trip's. A trip is counted as its seventh light is scored or carried on to.
  A replay or a shorter trip never is.
- **Only five things write to storage:** counting a trip, and saving first marks, a challenge, the
  name or the sound switch.
- **A race goes no further than the player has.** It has the friend's points and marks at just the
  lights that have been scored, and the lead is the player's total less those points. The mark to
  flag is the current light's, once that has its result. A trip has a race just when it has a
  challenge and isn't a replay.
- **Sealing loses none of a friend's marks.** A race against a trip's challenge, on the same route,
  has that trip's very marks, even those that scored 0. In any challenge, a mark is used just when
  it can be unsealed and scores the friend's points at that light.
- **A challenge doesn't change the game.** No deal, mark or score depends on it, and a new route has
  none. It isn't swapped during a drive, though carrying on after a reload takes whichever challenge
  the route has by then.
- **Of two saved challenges, the one with the later time is chosen.** A link is given a later time
  than the challenge that it found saved, even if the clock is behind that, and than any whose time
  the clock has passed. Giving it a time changes nothing else in it.
- **A replay's own points and marks are never sent.** It sends those of the route's first marks, or
  none if one is missing. Any other trip sends its own. The points are always seven even numbers.
- **"See who won" counts nothing.** It goes to the summary of the first marks, only if that try is
  finished, and writes nothing to storage.

Where the proofs stop:

- **What you see and press.** Nothing is proved about what's drawn or said, including who won, or
  that a button or a key asks for the right step. The views aren't handed a meeting, or a friend's
  points or mark at a light, before its result. But they get the rhythms and can read the address,
  so they could work those out. That they give nothing away is only tested.
- **Links and storage.** It's only tested that the page finds the right first try and challenge,
  that a friend's points and marks survive the link, and that a seal hides its mark. So is that each
  save writes what it should and spoils nothing else.
- **Crashes.** Each challenge is saved twice, since a crash can undo one copy and Stet's recovery
  can undo the other. It's only tested that the latest is always in one of them. One test opens
  links between simulated crashes at random, and another kills a real Chromium.
- **Reloads and other tabs.** It's only tested that neither gives a second go that counts, races or
  is sent. In one test, two tabs play and reload at random against a plain model, while other tabs
  open challenges. If two tabs lock in at the same moment, one's mark can replace the other's.
- **Damaged saves.** A saved first try, challenge or best is checked each time that it's read. A
  best that isn't a whole number from 0 to 700 is ignored, and the next trip replaces it. A crash or
  another tab can undo that save, so each total is also kept under a key of its own, in storage that
  Stet says outlasts a crash.
- **The code that joins the rules to the page,** in game.stet. It's only tested that it plays each
  sound that's due, never starts a trip over, counts a trip only once in a tab, and compares a trip
  with the first try before adding its mark. What is proved there and in app.stet rests on Stet's
  experimental model of a page.
- **Panics.** Only dealing and adding up the total are proved never to panic.

These are only tested:

- Each light's rates are of the kind that its hint describes. Each round that can be dealt has a
  wait of at least three seconds, shows each rhythm at least three times in the preview, and has no
  earlier moment when everything lands within a tick.
- At a light with two rhythms, the result says how fast the gap closed. The gap runs from a strike
  of the slower to the nearest strike of the quicker. If it's ever wider in the wait than at the
  slower one's last strike in the preview, the result gives the widest too. Every such round is
  tested.
- Routes 1, 7 and 99999 still deal the meetings that they used to, as a shared link needs.
- Before a mark is locked in, routes 1 and 99999 say the same words at all seven lights, and draw
  and sound no strikes but the preview's.
- What the page shows and plays: the wipers, the signal, the dog, the strikes and the ribbons follow
  the clock, and the figures, the summary and the shared result match answers worked out by hand.
- Marking by mouse, touch and keys, pausing in a hidden tab, and fitting a phone.
- The keys wherever the focus is, on the title screen, under the help and on the summary.
- What the title screen says for each kind of link, and what a replay's summary and shared result
  say.
- How a name is trimmed and cut, that a link reads back as the challenge that made it, and which
  links and saved challenges are damaged.
- That the same mark has unrelated seals on other routes and at other lights, that one wrong digit
  never makes another mark's seal, and that the seals in sent links keep their meaning.
- Where a friend's flags and lines are drawn, and that a mark which is missing or damaged, in a link
  or in storage, costs the race nothing else.
- What a race says at each result and in the summary, and that two challenges look alike until the
  result of the first light at which they differ.
- On a phone, each rhythm's strikes have a lane of their own, and a race's screens fit with the
  longest name. No flag's label covers another. The axis labels are centered, and the total is
  graded by its average.
- All that "Screens" says, on the built page at several hundred sizes, and by its pixels in the
  contrast themes. The phones and the themes are Chromium's emulation, and not real ones.
- Saved marks that are damaged, or that another tab has changed.
- A saved best that's damaged, out of range, lost or changed by another tab, and storage that's
  full.

The tests check which sounds are asked for and in what order. Nobody has listened to them.

## Choices that the brief left open

- Time stands still under the fog, since otherwise you could just listen to the signal.
- The preview's strikes stay on the timeline, and you can watch it again for free.
- With the dog awake, it takes all three to make a meeting.
- A result doesn't say that the gap held still, as it does in some pairs for one strike.
- A friend's flag and line are violet, and dashed so that another on the same tick shows through. A
  name that's too wide for its flag gets two lines, and is cut off after that.
- The summary's total has the color of a light with the average points, rounded down.

## The code

It's all in site/src. The scripts in test/ drive the built page in Chromium, for what Stet's test
tabs can't do: change the font's size, force colors and kill the browser. To run just one, try
`stet build && SITE=site/tmp/site test/crash.py`.

| Files | What they hold |
|-|-|
| rhythm, round, score, stop, trip, first_try, offer, seal, challenge, opening, race, session, best | The rules and their claims, with no vars or views |
| route, demo | The seven lights and how each is dealt, and the title screen's round |
| motion, ribbon, track, cue, words | What to draw, sound and say, as plain functions |
| game, logbook, keys, sound, share | The page's state, its clock and its effects |
| app, header, timeline, panel, summary, help, scene/ | The views |

The page uses Stet's look, icons, dialog, toasts, shortcuts and data table. It leaves out the
tooltips, since its few icon buttons are familiar ones and a phone has no hover.
