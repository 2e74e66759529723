// The card's message may be off the screen, so this repeats a hint where it can always be read.
import ./evening
import ./words

pub view Hint() {
  advice = evening.advice else return

  <p class="hint"><span>"Hint: {words.describe_advice(advice)}"</span></p>
}
