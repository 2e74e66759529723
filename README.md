# Two Left Feet

A rotation puzzle at a village dance. Rings of guests overlap and share places. Call a ring and it
steps clockwise, unless Barnaby is in it: then it goes backwards, and pulls the next ring after it.
Get every couple side by side before the tune ends.

Press a ring's letter, on the floor or the keyboard, to call it. Point at a letter to preview the
whole call, and see where it would leave everyone. A notebook keeps your tries, and Redo and Best
try go back to them. Undo is free, Hint gives the next call or says how far to go back, and Show me
plays the recorded solution. There are 24 dances on six floors, and 999 encores that are made up
from their number. Each has its own address, such as `?dance=7` or `?encore=300`. For a harder game,
turn on Brisk tunes in the Program.

It's a page of HTML and SVG, written in Stet. Stet's pages are experimental, and this one has only
been tried in Chromium. It needs Node 22.15 or later to run or test.

    stet run --watch       # serves it at http://127.0.0.1:8080
    stet test --scripts    # runs the tests, and the scripts that read screenshots
    stet prove             # proves the claims
    stet release           # writes the site to site/dist

## A question for the owner

**What should a brisk tune be in dances 16 and 24?** Dropping a third would leave dance 16 with 7
calls, though it takes 8, and dance 24 with 6, though it takes 7. Nobody could win them, and SPEC.md
says that each start has a recorded solution that fits the tune. So the fiddler never drops a call
that the solution needs, and their brisk tunes have 8 and 7 calls. Every other dance and every
encore drops the full third. For these two to do so, they'd need easier starts.

## Rules that the owner has settled

- **Pressing a ring that's drawn as pulled makes no call,** whether by key, click or tap. It stops
  any showing of the solution and previews that ring's own call, which the next press makes. That
  preview lasts until a call, Undo, Start over, Best try, Show me or a change of dance, or until the
  pointer or the focus next arrives at a letter. It outlasts Hint. Every other press calls at once.
- **A finger or a pen previews a letter while it's on it,** and then leaves the preview as it found
  it. So a tap goes by how its ring was drawn before the finger came.
- **A preview marks where they land.** Each partner or Barnaby whom the call would leave in another
  place, after any pull, gets a marker there, which hides no face, emblem or letter. Under the
  caption goes "Then 2 of 6 side by side." When a press only previews, a screen reader announces
  both sentences.
- **The notebook keeps each line that the player dances,** and all its beginnings. A line is a list
  of calls from the start. Previews and Show me write nothing, but a player's call after some of
  Show me's writes the whole line. Only leaving the dance or reloading empties it.
- **"From here" tells of the notebook's lines that go on by each ring,** while a call can be made.
  It's the first that fits of "untried", "won in 4" (the shortest win's calls in all), "dead end"
  (every way on has been danced to the end of the tune) and "best 2" (the most couples side by side
  at the end of any).
- **Redo (y) presses the next ring of the most recently danced line that goes on from here,** just
  as the player would. It's disabled if there's none.
- **Best try (t) goes at once to the end of the best line.** That has the most couples side by side,
  then the fewest calls, and then was danced first. It ends whatever Start over ends, and counts as
  dancing that line again. It's disabled until a line ends with a couple side by side, and at the
  end of the best line.
- **Markers, the notebook, Redo and Best try aren't help.**
- **During Show me, the calls that it has made are "here"** for the row, Redo and Best try. So Best
  try is disabled while those calls are the best line.
- **A click or a tap on Redo doesn't take the focus,** as one on a letter doesn't. So it goes by the
  preview that a focused letter was showing.
- **"Brisk tunes", at the top of the Program, drops a third of each tune's calls,** rounded down,
  but see the question above. The card then says "The brisk tune". The calls left, the end of the
  tune, Hint and dead ends all go by it. The start and the stars are as usual, and a dance has one
  saved result for both tunes.
- **The address carries that choice,** as in `?dance=8&tune=brisk`. With no `tune`, or any other
  value, the tune is the usual one. Next dance, Encore! and the Program's dances and encores keep
  the choice.
- **Turning the switch on or off is leaving the dance and coming back.** It starts afresh, with an
  empty notebook and no help counted. The Program stays open, and saved stars don't change.
- **A disabled button's key does nothing.**
- **The floor, "From here" and all six buttons are in view together,** at 1280 by 800 and at 390 by
  800. No hat covers an arrowhead.
- **A screen reader is told each ring's own call,** whatever is previewed, as in "Ring B goes
  anticlockwise and pulls A. In clockwise order: …". When no call can be made, it's told of none.
- **Each couple's color is at least 20 from every other couple's and from the gray guests',** as a
  plain distance in CIELAB. That goes for full color vision, deuteranopia and protanopia, as
  Chromium emulates them.
- **A damaged entry costs no other dance its stars.** Every saved entry that's a whole number from 0
  to 3 is kept, and any other counts as no stars. Text that isn't a set of entries at all gives
  none. Either way, the old text is copied to `two-left-feet.progress.unread` before it's replaced.
  A saved `2.0` is a whole number, but `"2"` isn't. A dance that's saved twice gets the better of
  its sound entries.
- **Help is forgotten on leaving a dance,** which a reload does too.
- **Neither a half-done dance nor an encore's stars are kept.**

## Where the brief was silent

- The next ring is the next letter, and the last ring pulls A. The two always overlap.
- The pulled ring goes anticlockwise too, after the called ring has finished. It pulls no other,
  even if Barnaby is in it.
- In a shared place, Barnaby is in every ring that shares it.
- Side by side means in neighboring places on any ring. Barnaby and the guests in gray have no
  partners.
- The letter that was last pointed at or focused is previewed, of those that still are. During Show
  me, the call that's coming is previewed instead.
- The usual tune has two more calls than the shortest solution. A win on a tune's last call counts.
- Back undoes a turn of the switch, as it does a change of dance. Only the address keeps the choice.
- The switch stays at the top of the Program when that scrolls, as it does to a late dance on a
  phone.
- A win earns three stars in the fewest calls, two in more, and one after Hint or Show me. Watching
  earns nothing.
- The browser keeps the best stars for the 24 dances, and whether the music is off.

## What's proved

These hold for every floor and every arrangement. The proofs are about the game's values, and stop
before anything is drawn or saved.

- **Every call leaves exactly one dancer in each place,** and so does every undo. Nobody is lost or
  doubled.
- **Barnaby's place before the call decides it.** Without him, the called ring steps one place
  clockwise. With him, it steps one place anticlockwise, and then the next ring does. Nobody else
  moves.
- **The decision that's given out beforehand is the one that's carried out:** which rings turn, which
  way and in what order. The direction that's worked out for each of those rings' arrows agrees with
  it. Which call the page previews, and drawing the arrows, are only tested.
- **A ring that the player calls never steps against the direction that was worked out for its
  arrows,** whatever is previewed. That a press is given the preview that's on the screen is only
  tested.
- **A press of the ring that the preview pulls moves nobody and uses none of the tune,** and it ends
  any watching. That it then moves the preview is only tested.
- **A call leaves everyone where its markers were worked out to be,** with as many couples side by
  side as it foretold. There's a marker for each partner or Barnaby who changes place, and for
  nobody else. Drawing them, for the call that's previewed, is only tested.
- **The notebook starts empty, and only the player's call adds to it:** that call's whole line, and
  its beginnings. A previewing press, Undo, Start over, Hint and Show me leave it as it was.
- **An entry tells only of lines in the notebook.** It's "untried" exactly when there are none, and
  otherwise its number is the shortest win's calls or the most couples. It's only "dead end" if
  every way on has been danced and none wins. That it always says so then, and that the row asks
  about the right calls, are only tested.
- **Redo's ring continues a line in the notebook,** and writing a line makes it the latest way on
  from each of its beginnings. That Redo hands that ring to the same press as a key does is only
  tested.
- **Best try goes to a line in the notebook that a player could dance,** and no line there has more
  couples side by side, or as many in fewer calls. It ends a hint and any watching, and its stars
  follow the same rule as any win's. That a tie goes to the first danced, and that it counts as
  dancing the line again, are only tested.
- **An undo takes back just the last call,** reports what that call had done, and always lets play
  go on.
- **No dance can exist without a recorded solution that fits its tune** and reunites every couple.
  That's because the solution is checked each time that a new dance is made, and a brisk tune keeps
  room for it. Show me makes those calls and no others. That the 24 dances and all 999 encores pass
  the check, and that their solutions are the shortest, is tested.
- **The usual tune leaves a dance just as it was made, and a brisk one changes only its length.** It
  drops a third of the calls, rounded down, or else as many as the recorded solution can spare. The
  same calls earn the same stars to either. That the page picks the tune which the address and the
  switch ask for is only tested.
- **No game has more calls than its tune,** brisk or usual. That the card draws and counts that same
  tune is only tested.
- **A dance is won exactly when every couple is side by side.** A press makes its call exactly when
  its ring exists and isn't pulled in the preview, the dance isn't yet won and the tune has a bar
  left.
- **A hint is right for as long as it's kept,** whatever the player does next. Its plan wins within
  the tune, and only takes back calls after which no win was possible. The plan has the fewest calls
  from there, or from the very start it's the recorded solution. Its wording is only tested.
- **Help is never forgotten during a visit to a dance,** and only Hint and Show me count as help.
  The compiler checks that `Visit.new` is only called where the page loads or follows its address.
  That no handler swaps the visit for another in some other way is only tested. So is that the
  address doesn't change by itself, or when the same dance is chosen again.
- **A view can only get the recorded solution during Show me, or the solver's answer from Hint.** A
  visit gives out neither without counting it as help, and the compiler refuses a view that asks
  for itself, by app.stet's claims and package.stet's limits. A view may know the solution's length.
  None of that stops an answer that's typed into a view, a second solver, or a new function in
  dance.stet that gives out its private field. A test reads the whole page for those, but only at
  the end of dance 1's tune.
- **Only a win earns stars:** one after help, and otherwise three in no more calls than the recorded
  solution, or two in more. Watching earns none.
- **A result raises its own dance's stars to the better of the two, and changes no other's.**
  The compiler checks that only a call by a key, a ring's button or Redo awards any, so the switch
  can't. Passing it the right dance and stars, and saving them, are only tested.
- **From the entries of a damaged save, each dance gets its best sound one,** or else no stars.
  Reading the entries from the text, and telling which are sound, are only tested.

The claims about a recorded solution, a kept hint, the notebook and play after an undo assume that
replaying the calls returns. It's proved to end, but not to fit on the stack. The longest tune has
ten calls.

## What's checked as it runs

- A floor is refused if it has a ring of under three places, a place twice in one ring, or only one
  ring.
- A dance is refused if someone is missing or doubled, it's already won, or its solution doesn't
  work. For the 24 that stops the build, and an encore tries another start.

## What's only tested

- The picture. Page tests play all 24 solutions and two whole tunes of wrong calls. They read back
  the dancers, and each arrow's shape and rotation, and check every call against what its arrows
  showed.
- That the arrows can be seen. site/test/arrows.mjs reads their colors and directions from
  screenshots of each floor, of three previews and of a phone, and sees that a ring has no
  arrowheads in mid-step. It also sees that nothing covers one in the Harvest Hall.
- The markers and "Then 2 of 6 side by side", against every call of those solutions and tunes. Every
  place on every floor has room for a marker. On a phone, none covers a face, an emblem or a letter
  in the previews that are tried, and site/test/partners.mjs reads their colors.
- The notebook beside a plain model, on random lines and on every line of five dances. That
  thousands of lines don't slow a press was measured by hand: in Chromium, one took about 0.6 ms
  with 2,000 lines and with 50,000.
- Which call is previewed, under random moves of the pointer and the focus, and all through Show me.
- That a key, a click or a tap does what its ring was showing, and what ends a press's preview. No
  test uses a pen.
- What a screen reader is told of each ring, beside both the arrows and the plain model, and the
  text that it's given to announce. No test uses a real one.
- That partners share a color and an emblem that nobody else has. site/test/partners.mjs reads the
  colors from screenshots. For each of the three kinds of vision, it works out how far each couple
  is from the others, the gray guests and all six floors, and its emblem's contrast.
- The page as a whole, which is played at random beside a plain model of the rules above, to both
  tunes.
- That the switch starts the dance afresh, leaves the saved text as it was and is in view on a
  phone, and that each way to another dance keeps the choice.
- The floors. Each ring is clockwise on the screen, and dancers who look side by side are.
- The animation, including calls that come faster than the dancers, and changing dance in mid-step.
- Saved stars, for each of the 24 dances, and the names that they're saved by.
- That what's salvaged from a damaged save is shown and saved again, and the old text is kept aside.
- That an encore's address goes on meaning the same dance, for one encore on each floor.
- The counts on the card, the keys and holding them, touch, addresses and two tabs at once.
- That nothing is cut off, in windows from 320 by 256 to 1280 by 800, and that the floor, the row
  and the buttons are in view together.
- The notes that each call plays, and muting. No test judges how the music sounds.

## The code

It's all in site/src, with each file's tests and styles beside it. The scripts are in site/test.

| Part | Files |
|-|-|
| The rules | guests, floor, calls, couples, dance, game, signs, forecast, notebook, solver, advice, visit, progress |
| The puzzles | venues, geometry, program, encores |
| Other plain code | motion, tune, words |
| The page's state | evening, address, scorebook, keys, band, speaker |
| The views | app, stage, arrows, figures, scenery, card, stave, rating, chooser, help |

It uses Stet's look, icons, dialogs, tooltips and shortcuts. It leaves out extra/undo, because a
game is already its list of calls, an undo has to know which call to dance backwards, and Redo
follows any branch of the notebook. It leaves out toasts, because news of the dance has to stay on
the card until the player acts on it.
