# Reviews

## 2027-01-09, at d55d5c0

I found nothing wrong with the calls, the arrows, the stars or brisk tunes. There are four small
bugs, of which three are in the layout.

### What I tried

All of it was on the built site in Chromium, with touch and the pen emulated.

- 4,340 random keys, clicks and hovers, in all 24 dances and seven encores, to both tunes. After
  each, a separate model checked the dancers, arrows, markers, "From here", Redo, Best try, hints
  and stars. They always agreed.
- Every dance and all 999 encores can be won in the calls that the card gives, and in no fewer.
  Each brisk tune has the length that README.md gives. The slowest hint that I tried took 52 ms.
- Fast keys in mid-step, mixed with Show me, the switch and Back. Held keys, double clicks and taps,
  keys under a dialog, and odd addresses.
- Two tabs, full storage, storage cleared by another tab, and 15 odd or damaged saves.
- Phones, a tablet and short laptop windows, dark mode and forced colors.

### Bugs, worst first

1. **In a short window, the next dance starts with its calls left out of view.**
   - Input: at 844 by 390, a phone on its side, open `?dance=1`, call A, A, and press Next dance.
   - Right: dance 2 shows its title and "4 calls left", as it does when it's opened by its address,
     or on an upright phone. The game is to win within the calls left.
   - Seen: the card stays scrolled down by 274 px. The title, the calls left, "From here" and Undo
     are all out of view, and stay so after a call, until the player scrolls the card back. It
     happened after all seven dances that I tried, with Encore! too. At 1366 by 650, winning
     `?dance=23` by B, D, D, A, D and going on hides the title and the calls left.
2. **On a touch screen 320 wide, the page is cut off at the right.**
   - Input: `add_touch_screen()`, `resize(320, 640)`, and `?dance=20`.
   - Right: it fits. README.md says that nothing is cut off in windows from 320 wide.
   - Seen: the page is 341 wide and scrolls sideways. The calls left read "8 calls le", and the
     Music button, "D untried", Start over and Show me run 9 px off the edge. It fits without touch.
3. **On a touch screen at 390 by 800, the six buttons aren't wholly in view.**
   - Input: `add_touch_screen()`, `resize(390, 800)`, and any of the 24 dances.
   - Right: the floor, "From here" and all six buttons are in view together, a settled rule for
     this very size.
   - Seen: the buttons end at 802.8, so their bottom edge is cut off. They can still be read and
     pressed. Without touch they end at 790.8.
4. **A tap on a pulled ring makes a call, if Show me's call comes while the finger is down.**
   - Input: on a touch screen, open `?dance=2` and tap Show me. After 1.1 s, when A is marked
     "pulled", put a finger on A, and lift it 150 ms later.
   - Right: the showing stops and A is only previewed. README.md says that a tap goes by how its
     ring was drawn before the finger came. The same tap after 0.5 s does that.
   - Seen: the tune reads B, A, so the tap called A.

### For the owner to decide

- **Should a pen's tap go by how the ring was drawn before it came, as a finger's does?** README.md
  says that no test uses a pen. In `?dance=2`, focus B, so that A is marked "pulled", and tap A. A
  finger only previews it, but a pen that hovers calls it at once, as a mouse does.
- **Should one entry that isn't JSON cost every dance its stars?** With
  `{"best":{"owl":3,"hay":x,"china":2}}` saved, the Program says "0 of 72 stars", with no word of
  why. So it does for `03` or nothing in place of `x`, and for text that's cut short. That fits
  "text that isn't a set of entries at all", but not "a damaged entry costs no other dance its
  stars". The old text is kept aside at the next win.
- **Should the same keys make different calls when they're typed faster?** In `?dance=2`, rest the
  pointer on B, and press b and then a. At 0.1 s apart they call B and A. At 1.3 s apart they call
  only B, because A is marked "pulled" again once the dancers stop. It follows the settled rule.
- **Should the switch be a way round help?** Show me lists the whole solution at once. A turn of the
  switch forgets that, as a reload does, so three stars can then be had by copying it. A turn made
  by mistake also empties the notebook, and Back doesn't restore it. Both follow the settled rules.
- **Should the page suit a light high-contrast theme?** With forced colors, the floor turns white.
  A clockwise ring's track and swirl, and the Music button, can then hardly be seen. The arrowheads
  still can.

## 2027-01-09, a second look, at be56d05

The code is as it was for the review above, so its four bugs stand. I looked where it didn't, and
found two more small ones in the layout. I saw no wrong call or hint, and no panic.

### What I tried

All of it was on the built site in Chromium, with touch emulated.

- 24 window sizes from 341 by 200 to 3840 by 2160, with a mouse and scroll bars, and with touch. Each
  had a preview, a hint, a win and both dialogs. Also the browser's larger fonts.
- 2,090 previews, which put a marker at every place of all six floors. None covered a face, an
  emblem, a letter, a tag, an arrowhead or another marker.
- Two fingers, a long press, a swipe that starts on a letter, and taps on the "pulled" tag.
- Play by Tab and Enter, Caps Lock, modifiers, other keyboard layouts, and the accessibility tree.
- A win that arrives under the Program, Show me in a hidden tab, and Ctrl-click in the Program.
- Blocked storage, closing the browser just after a win, Back to a cached page with newer stars
  saved, a save that's damaged twice, and nine more odd saves. Only one lost a sound entry: a
  hand-made save with `"best"` in it twice gives the second set alone, and is kept aside.
- All 999 encores in one tab, which left a heap of 4 MB. With the processor six times slower, a hint
  at the end of dance 24's tune took 0.4 s.

### Bugs, worst first

1. **On a small laptop, the key for Hint can cost two stars and show no hint.**
   - Input: at 1366 by 650, open `?dance=12`. Click A four times, leave the pointer on it, and
     press h.
   - Right: "There’s no way home from here in time. Undo 1 call." comes into view, as it does at
     1280 by 800. README.md says that Hint gives the next call or says how far to go back.
   - Seen: the caption still says "A steps clockwise.", and nothing is marked on the floor. The hint
     is below the card's edge, where only the top of its heading shows. It counts as help, so r and
     then D, C, D, D, A wins one star. The hint can be read by moving the pointer off the letter, or
     by scrolling the card. At this size it's also below the edge in dances 16, 20, 23 and 24. With
     the focus on A and Enter for the clicks, the same happens at 390 by 800 and at 844 by 390.
2. **On a small phone on its side, the card cuts off the third couple.**
   - Input: on a touch screen at 568 by 320, open `?dance=20`, and scroll the card to its end.
   - Right: all five couples fit. README.md says that nothing is cut off in windows from 320 by 256
     to 1280 by 800.
   - Seen: the card is 26 px too narrow, and scrolls sideways. The third couple read "Robin &", and
     Ivy is almost wholly hidden. Dances 16 and 24 overflow as far. It fits at 640 wide. With a
     mouse and a scroll bar, it's 41 px too narrow at 568 by 320, and 11 px at 640 by 360.

### For the owner to decide

- **How should a player on a phone preview a call without making it?** Holding a letter previews
  it, but lifting the finger makes the call, even after 2 s. Sliding off makes none. How to play
  only says "Point at a letter", and tells of neither.
- **Should the 999 encores all be different puzzles?** There are 919, if it doesn't matter which
  couple is which, or which partner. Encores 44, 230, 416 and 872 are one puzzle under four titles.
- **Should the page fit with the browser's larger fonts?** With its font at 20 px in place of 16, a
  window 390 wide has a page 415 wide. At 24 px and 1280 by 800, Show me is out of view in dance 24.
- **Should the keys work with Shift, or on a Russian or Greek layout?** Shift+A does nothing, though
  the rings have capital letters, and nor does the A key on those layouts. Caps Lock is fine.
- **May the notice of a failed save cover Next dance?** With storage blocked, on a touch screen at
  390 by 800, win `?dance=1` by A, A. The notice lies over the button, and takes a tap meant for it.
  It does have a Dismiss button.
