# Two Left Feet

A rotation puzzle at a village dance. Rings of guests overlap and share places. Call a ring and it
steps clockwise, unless Barnaby is in it: then it goes backwards, and pulls the next ring after it.
Get every couple side by side before the tune ends.

Press a ring's letter, on the floor or the keyboard, to call it. Point at a letter to preview the
whole call, and see where it would leave everyone. A notebook keeps your tries, and Redo and Best
try go back to them. Undo is free, Hint gives the next call or says how far to go back, and Show me
plays the recorded solution. There are 24 dances on six floors, and 999 encores that are made up
from their number. Each has its own address, such as `?dance=7` or `?encore=300`. For a harder game,
turn on Brisk tunes in the Program.

It's a page of HTML and SVG, written in Stet. Stet's pages are experimental, and this one has only
been tried in Chromium. It needs Node 22.15 or later to run or test.

    stet run --watch       # serves it at http://127.0.0.1:8080
    stet test --scripts    # runs the tests, and the scripts that read screenshots
    stet prove             # proves the claims
    stet release           # writes the site to site/dist

## Rules that the owner has settled

- **Pressing a ring that's drawn as pulled makes no call,** whether by key, click or tap. It stops
  any showing of the solution and previews that ring's own call, which the next press makes. That
  preview lasts until a call, Undo, Start over, Best try, Show me or a change of dance, or until the
  pointer or the focus next arrives at a letter. It outlasts Hint. Every other press calls at once.
- **A press that begins on a ring marked "pulled" never calls it,** whatever happens before the
  finger or the button is let go. A call that Show me made meanwhile stands.
- **A finger or a pen previews a letter while it's on it,** and then leaves the preview as it found
  it. So that preview doesn't let a tap call a pulled ring. On a phone, holding a letter previews
  it, lifting makes the call, and sliding off makes none. A pen that hovers previews as a mouse
  does.
- **A key goes by what's drawn when it's pressed,** so fast keys may differ from slow ones.
- **A preview marks where they land.** Each partner or Barnaby whom the call would leave in another
  place, after any pull, gets a marker there, which hides no face, emblem or letter. Under the
  caption goes "Then 2 of 6 side by side." When a press only previews, a screen reader announces
  both sentences.
- **The notebook keeps each line that the player dances,** and all its beginnings. A line is a list
  of calls from the start. Previews and Show me write nothing, but a player's call after some of
  Show me's writes the whole line. Only leaving the dance or reloading empties it.
- **"From here" tells of the notebook's lines that go on by each ring,** while a call can be made.
  It's the first that fits of "untried", "won in 4" (the shortest win's calls in all), "dead end"
  (every way on has been danced to the end of the tune) and "best 2" (the most couples side by side
  at the end of any).
- **Redo (y) presses the next ring of the most recently danced line that goes on from here,** just
  as the player would. It's disabled if there's none.
- **Best try (t) goes at once to the end of the best line.** That has the most couples side by side,
  then the fewest calls, and then was danced first. It ends whatever Start over ends, and counts as
  dancing that line again. It's disabled until a line ends with a couple side by side, and at the
  end of the best line.
- **Markers, the notebook, Redo and Best try aren't help.**
- **During Show me, the calls that it has made are "here"** for the row, Redo and Best try. So Best
  try is disabled while those calls are the best line.
- **A click or a tap on Redo doesn't take the focus,** as one on a letter doesn't. So it goes by the
  preview that a focused letter was showing.
- **"Brisk tunes", at the top of the Program, drops a third of each tune's calls,** rounded down.
  The card then says "The brisk tune". The calls left, the end of the tune, Hint and dead ends all
  go by it. The start and the stars are as usual, and a dance has one saved result for both tunes.
- **A brisk tune never drops a call that the shortest solution needs.** So dances 16 and 24 keep
  their starts, with 8 and 7 calls. Every other dance and every encore drops the full third.
- **The address carries that choice,** as in `?dance=8&tune=brisk`. With no `tune`, or any other
  value, the tune is the usual one. Next dance, Encore! and the Program's dances and encores keep
  the choice.
- **Turning the switch on or off is leaving the dance and coming back.** It starts afresh, with an
  empty notebook and no help counted. The Program stays open, and saved stars don't change. Back
  undoes the switch, which stays in view as the Program scrolls.
- **A hint can be read at once,** whatever is previewed and however the page is scrolled. The
  preview stays as it was.
- **However a dance is come to, it begins as it does when its address is opened,** with the page and
  the card scrolled to the top. That goes for Back, Forward, a reload and the switch too.
- **A disabled button's key does nothing.**
- **The floor, "From here" and all six buttons are in view together,** at 1280 by 800 and at 390 by
  800. No hat covers an arrowhead.
- **All that's said here of fitting the window is as true on a touch screen as with a mouse.**
- **A screen reader is told each ring's own call,** whatever is previewed, as in "Ring B goes
  anticlockwise and pulls A. In clockwise order: …". When no call can be made, it's told of none.
- **Each couple's color is at least 20 from every other couple's and from the gray guests',** as a
  plain distance in CIELAB. That goes for full color vision, deuteranopia and protanopia, as
  Chromium emulates them.
- **A damaged entry costs no other dance its stars.** Every saved entry that's a whole number from 0
  to 3 is kept, and any other counts as no stars. A save that isn't valid JSON, or isn't a set of
  entries at all, gives none. Either way, the old text is kept aside in
  `two-left-feet.progress.unread` before it's replaced. A saved `2.0` is a whole number, but `"2"`
  isn't. A dance that's saved twice gets the better of its sound entries.
- **Help is forgotten on leaving a dance,** which a reload does too.
- **Neither a half-done dance nor an encore's stars are kept.**

## Limits that the owner has accepted

- Some encores are the same puzzle, and each address keeps its dance.
- The notice of a failed save may cover a button until it's dismissed.
- Forced colors, larger browser fonts, Shift with a letter and non-Latin keyboards aren't promised.

## Where the brief was silent

- The next ring is the next letter, and the last ring pulls A. The two always overlap.
- The pulled ring goes anticlockwise too, after the called ring has finished. It pulls no other,
  even if Barnaby is in it.
- In a shared place, Barnaby is in every ring that shares it.
- Side by side means in neighboring places on any ring. Barnaby and the guests in gray have no
  partners.
- The letter that was last pointed at or focused is previewed, of those that still are. During Show
  me, the call that's coming is previewed instead.
- A ring that comes to be marked "pulled" while it's held is only previewed too. A click or a tap on
  Redo goes by what's drawn as it's let go.
- A hint is shown above the floor, as well as on the card. When that place is scrolled out of view,
  the hint stays at the window's edge.
- The usual tune has two more calls than the shortest solution. A win on a tune's last call counts.
- Back undoes a change of dance. Only the address keeps the choice of tune.
- A win earns three stars in the fewest calls, two in more, and one after Hint or Show me. Watching
  earns nothing.
- The browser keeps the best stars for the 24 dances, and whether the music is off.

## What's proved

These rules hold for every floor and every arrangement. The proofs cover what the game works out.
**What joins that to the page is only tested:** which dance, tune, ring and preview the page hands
to the rules, how it draws and words their answers, and how it saves and loads stars.

Calls and arrows:

- **Every call leaves exactly one dancer in each place,** and so does every undo. Nobody is lost or
  doubled.
- **Barnaby's place before the call decides it.** Without him, the called ring steps one place
  clockwise. With him, it steps one place anticlockwise, and then the next ring does. Nobody else
  moves.
- **A call that's previewed does what the preview said.** The same rings turn, in the same order,
  and each goes the way that its arrows pointed.
- **A ring that the player calls never steps against its arrows,** whatever is previewed.
- **A call leaves everyone where its markers said,** with as many couples side by side as it
  foretold. There's a marker for each partner or Barnaby who changes place, and for nobody else.
- **A press makes its call unless the dance is won, the tune is over, or the ring is marked as
  pulled or was when the press began.** Pressing a pulled ring moves nobody and uses none of the
  tune, and while a call can be made it stops Show me. Noting the mark as a finger or a button comes
  down is only tested, and so is previewing that ring afterward.
- **Undo takes back just the last call,** and always lets play go on.

Dances and tunes:

- **A dance is won exactly when every couple is side by side.**
- **No game has more calls than its tune,** brisk or usual.
- **Every dance has a recorded solution that wins within its tune,** because a dance is refused as
  it's made if it hasn't. Show me makes those calls and no others. That none of the 24 dances or 999
  encores is refused, and that their solutions are the shortest, is only tested.
- **A brisk tune changes only the tune's length,** and the usual tune changes nothing. It drops a
  third of the calls, rounded down, but never so many that the recorded solution wouldn't fit.

The notebook:

- **It starts empty, and only the player's calls add to it.** A call adds its whole line, and that
  line's beginnings.
- **"From here" tells only of lines in the notebook.** It says "untried" exactly when there are
  none, and its number is the shortest win's calls, or else the most couples. It never says "dead
  end" unless every way on has been danced and none wins. That it always says so then is only
  tested.
- **Redo follows a line in the notebook.** That this is the line that the player danced last is only
  tested.
- **Best try goes to the notebook's best line:** no other has more couples side by side, or as many
  in fewer calls. It ends a hint and stops Show me. That a tie goes to the first danced, and that it
  counts as dancing the line again, are only tested.

Help:

- **A hint is right for as long as it's kept.** Its plan wins within the tune, and only takes back
  calls after which no win was possible. From there it takes the fewest calls, or from the very
  start it's the recorded solution.
- **Hint and Show me always count as help, and nothing else does.** Nothing that's done within a
  dance makes it forgotten. That the page only begins a dance afresh when the player leaves it,
  reloads or turns the switch is only tested.
- **The page can only ask for the solution, or the solver's answer, by Hint or Show me.** The
  compiler checks that. It can't stop new code from giving an answer away by other means, such as a
  second solver. A test reads the whole page for a leak, but only at the end of dance 1's tune.

Stars:

- **Only a win earns stars:** one after help, and otherwise three in no more calls than the recorded
  solution, or two in more. Watching Show me earns none. The same calls earn the same stars to
  either tune.
- **A result never lowers its dance's stars, and changes no other's.** The dance keeps the better of
  the two. The compiler checks that only a press of a ring, by key, button or Redo, awards stars.
  That nothing else changes what's saved, such as the switch, is only tested.
- **Of the entries that are read from a damaged save, each dance gets its best sound one,** or else
  no stars. Reading them, and telling which are sound, are only tested. A save that isn't valid JSON
  gives no stars at all.

The rules about the recorded solution, hints, the notebook and Undo assume that replaying a line
doesn't overflow the stack. The longest line has ten calls.

## What's checked as it runs

- A floor is refused if it has a ring of under three places, a place twice in one ring, or only one
  ring.
- A dance is refused if someone is missing or doubled, it's already won, or its solution doesn't
  work. For the 24 that stops the build, and an encore tries another start.

## What's only tested

- The picture. Page tests play all 24 solutions and two whole tunes of wrong calls. They read back
  the dancers, and each arrow's shape and rotation, and check every call against what its arrows
  showed.
- That the arrows can be seen. site/test/arrows.mjs reads their colors and directions from
  screenshots of each floor, of three previews and of a phone, and sees that a ring has no
  arrowheads in mid-step. It also sees that nothing covers one in the Harvest Hall.
- The markers and "Then 2 of 6 side by side", against every call of those solutions and tunes. Every
  place on every floor has room for a marker. On a phone, none covers a face, an emblem or a letter
  in the previews that are tried, and site/test/partners.mjs reads their colors.
- The notebook beside a plain model, on random lines and on every line of five dances. That
  thousands of lines don't slow a press was measured by hand: in Chromium, one took about 0.6 ms
  with 2,000 lines and with 50,000.
- Which call is previewed, under random moves of the pointer and the focus, and all through Show me.
- That a key, a click or a tap does what its ring was showing, and what ends a press's preview. A
  finger or a button is also held on a pulled ring while Show me, keys, the focus or Back change the
  floor. No test uses a pen.
- What a screen reader is told of each ring, beside both the arrows and the plain model, and the
  text that it's given to announce. No test uses a real one.
- That partners share a color and an emblem that nobody else has. site/test/partners.mjs reads the
  colors from screenshots. For each of the three kinds of vision, it works out how far each couple
  is from the others, the gray guests and all six floors, and its emblem's contrast.
- The page as a whole, which is played at random beside a plain model of the rules above, to both
  tunes.
- That the switch starts the dance afresh, leaves the saved text as it was and is in view on a
  phone, and that each way to another dance keeps the choice.
- The floors. Each ring is clockwise on the screen, and dancers who look side by side are.
- The animation, including calls that come faster than the dancers, and changing dance in mid-step.
- Saved stars, for each of the 24 dances, and the names that they're saved by.
- That what's salvaged from a damaged save is shown and saved again, and the old text is kept aside.
- That an encore's address goes on meaning the same dance, for one encore on each floor.
- The counts on the card, the keys and holding them, touch, addresses and two tabs at once.
- That nothing is cut off, in windows from 320 by 256 to 1280 by 800, and that the floor, the row
  and the buttons are in view together. Both are tried with a mouse and with an emulated touch
  screen.
- That a hint is in view at once, in ten windows, scrolled to either end, with or without a preview.
- That each way of coming to a dance lays it out as opening its address does.
- The notes that each call plays, and muting. No test judges how the music sounds.

## The code

It's all in site/src, with each file's tests and styles beside it. The scripts are in site/test.

| Part | Files |
|-|-|
| The rules | guests, floor, calls, couples, dance, game, signs, forecast, notebook, solver, advice, visit, progress |
| The puzzles | venues, geometry, program, encores |
| Other plain code | motion, tune, words |
| The page's state | evening, address, scorebook, keys, band, speaker |
| The views | app, stage, arrows, figures, scenery, card, stave, rating, chooser, help |

It uses Stet's look, icons, dialogs, tooltips and shortcuts. It leaves out extra/undo, because a
game is already its list of calls, an undo has to know which call to dance backwards, and Redo
follows any branch of the notebook. It leaves out toasts, because news of the dance has to stay on
the card until the player acts on it.
