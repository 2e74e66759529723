// The rules, and the keys.
import icons { Icon }
import widgets/dialog
import widgets/shortcuts
import ./figures { Figure, Token }
import ./keys

pub view Rules() {
  <ul class="rules">
    <li>
      <svg viewBox="-60 -54 120 96" aria-hidden="true">
        <g transform="translate(-27 0)"><Figure dancer={:lead(:heart)} is_happy={true}/></g>
        <g transform="translate(27 0)"><Figure dancer={:follow(:heart)} is_happy={true}/></g>
      </svg>
      <span>
        "Call rings to step clockwise, and get every couple side by side before the tune ends."
      </span>
    </li>
    <li>
      <svg viewBox="-60 -58 120 100" aria-hidden="true"><Figure dancer={:clumsy}/></svg>
      <span>
        <b>"Barnaby"</b>
        " has two left feet. Call his ring and it goes backwards, then pulls the next one back too."
      </span>
    </li>
  </ul>
}

pub view Help(on.close) {
  <dialog.Dialog class="help" aria-label="How to play" on.close={on.close()}>
    <header>
      <h2>"How to play"</h2>
      <button class="ghost icon" aria-label="Close" on.click={on.close()}>
        <Icon name={icons.x}/>
      </button>
    </header>
    <Rules/>
    <ul class="details">
      <li>
        "Where Barnaby stands before a call decides it. In a shared place he upsets every ring that shares it."
      </li>
      <li>
        "The next ring is the next letter, and the last ring pulls A. A pulled ring pulls no other."
      </li>
      <li>
        "Orange arrows mark a ring that would go backwards. Point at a letter to preview the whole call."
      </li>
      <li>
        "The first press of a ring that’s marked “pulled” only previews its own call. Press it again to make the call."
      </li>
      <li>
        "Side by side means in neighboring places on any ring. The guests in gray can end up anywhere."
      </li>
      <li>
        "A win earns three stars in the fewest calls, two in more, and one with help. Undoing is free."
      </li>
      <li>
        "For a harder game, turn on “Brisk tunes” in the Program: the fiddler drops a third of the calls, but always leaves enough to win. Switching starts the dance afresh, and stars are earned as usual."
      </li>
    </ul>
    <PreviewHelp/>
    <NotebookHelp/>
    <h3>"Keys"</h3>
    <shortcuts.Sheet commands={keys.commands}/>
  </dialog.Dialog>
}

view PreviewHelp() {
  <h3>"Where they land"</h3>
  <ul class="rules">
    <li>
      <svg viewBox="-48 -52 96 104" aria-hidden="true">
        <g transform="translate(-24 -24)"><Token dancer={:lead(:heart)}/></g>
        <g transform="translate(24 -24)"><Token dancer={:follow(:heart)}/></g>
        <g transform="translate(0 26)"><Token dancer={:clumsy}/></g>
      </svg>
      <span>
        "A preview puts a marker where each partner or Barnaby would end up, after any pull, unless that’s where they are. It has their color, their emblem, and their hat or bow. Under the caption is how many couples would then be side by side."
      </span>
    </li>
  </ul>
}

view NotebookHelp() {
  <h3>"Your notebook"</h3>
  <p>
    "A line is a list of calls from the start. The notebook keeps every line that you dance, until you leave the dance or reload. Previews and Show me write nothing. “From here” says what it knows of each ring’s call."
  </p>
  <ul class="details">
    <li><b>"Untried:"</b>" you haven’t made that call from here."</li>
    <li><b>"Won in 4:"</b>" your shortest win that way took 4 calls in all."</li>
    <li><b>"Dead end:"</b>" you’ve danced every way on to the end of the tune, and none won."</li>
    <li><b>"Best 2:"</b>" the most couples that you’ve had side by side that way is 2."</li>
  </ul>
  <p><b>"Redo"</b>" presses the next ring of the line that you last danced on from here."</p>
  <p>
    <b>"Best try"</b>
    " goes to the end of your best line: the one with the most couples side by side, then the fewest calls, then the first danced. Undo takes its calls back one by one."
  </p>
  <p>"Markers, the notebook, Redo and Best try don’t count as help."</p>
}
