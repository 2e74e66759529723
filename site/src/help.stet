// The rules, and the keys.
import icons { Icon }
import widgets/dialog
import widgets/shortcuts
import ./figures { Figure }
import ./keys

pub view Rules() {
  <ul class="rules">
    <li>
      <svg viewBox="-60 -54 120 96" aria-hidden="true">
        <g transform="translate(-27 0)"><Figure dancer={:lead(:heart)} is_happy={true}/></g>
        <g transform="translate(27 0)"><Figure dancer={:follow(:heart)} is_happy={true}/></g>
      </svg>
      <span>
        "Call rings to step clockwise, and get every couple side by side before the tune ends."
      </span>
    </li>
    <li>
      <svg viewBox="-60 -58 120 100" aria-hidden="true"><Figure dancer={:clumsy}/></svg>
      <span>
        <b>"Barnaby"</b>
        " has two left feet. Call his ring and it goes backwards, then pulls the next one back too."
      </span>
    </li>
  </ul>
}

pub view Help(on.close) {
  <dialog.Dialog class="help" aria-label="How to play" on.close={on.close()}>
    <header>
      <h2>"How to play"</h2>
      <button class="ghost icon" aria-label="Close" on.click={on.close()}>
        <Icon name={icons.x}/>
      </button>
    </header>
    <Rules/>
    <ul class="details">
      <li>
        "Where Barnaby stands before a call decides it. In a shared place he upsets every ring that shares it."
      </li>
      <li>
        "The next ring is the next letter, and the last ring pulls A. A pulled ring pulls no other."
      </li>
      <li>
        "Orange arrows mark a ring that would go backwards. Point at a letter to preview the whole call."
      </li>
      <li>
        "Side by side means in neighboring places on any ring. The guests in gray can end up anywhere."
      </li>
      <li>
        "A win earns three stars in the fewest calls, two in more, and one with help. Undoing is free."
      </li>
    </ul>
    <h3>"Keys"</h3>
    <shortcuts.Sheet commands={keys.commands}/>
  </dialog.Dialog>
}
