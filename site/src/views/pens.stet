// The highlighter pens, and text that has been marked with them.
import icons { Icon }
import ../rules/draft { Draft }
import ../rules/marks { Pen, Run, Span }

pub view Highlighted(runs: List<Run>) {
  for position, run in runs key position {
    if position > 0 { " " }
    if run.is_flagged {
      <u>{run.text}</u>
    } else if run.pen is some(pen) {
      <mark data-pen={pen}>{run.text}</mark>
    } else {
      {run.text}
    }
  }
}

// A stroke is a drag across some words, or else a press on the first and then one on the last.
pub view Highlighter(words: List<Text>, edit draft: Draft) {
  var pen = Pen.party
  var first_press: Size? = none
  var held: (Size, Size)? = none

  // Tab stops at only this word, and the arrows go on from it.
  var cursor = 0

  fn lift() {
    (pressed, to) = replace(edit @held, none) else return
    from = if pressed == to { @first_press else pressed } else { pressed }
    @first_press = if from == to and @first_press is none { from } else { none }
    @draft.mark(@pen, Span.between(from, to), words)
  }

  fn move_to(position: Int) { Window.focus("word-{position.clamp(0, words.size - 1)}") }

  fn take_key(pressed: KeyEvent, position: Size) {
    match pressed.key {
      "ArrowLeft" => move_to(position - 1)
      "ArrowRight" => move_to(position + 1)
      "Home" => move_to(0)
      "End" => move_to(words.size - 1)
      " " | "Enter" => {
        @held = (position, position)
        lift()
      }
      else => return
    }

    pressed.prevent_default()
  }

  <div class="highlighter">
    <div class="pens" role="group" aria-label="Pens">
      for choice in Pen.all {
        <button
          type="button"
          class="pen"
          data-pen={choice}
          aria-pressed={choice == @pen}
          on.click={(@pen, @first_press) = (choice, none)}
        >
          <Icon name={icons.highlighter}/>{choice.label}
        </button>
      }
      <button
        type="button"
        class="ghost icon"
        aria-label="Erase this pen's highlight"
        data-tip="Erase this pen's highlight"
        disabled={not @draft.marks.any(mark => mark.pen == @pen)}
        on.click={
          @draft.erase(@pen)
          @first_press = none
        }
      >
        <Icon name={icons.eraser}/>
      </button>
    </div>
    <p
      class="words"
      role="toolbar"
      aria-label="Words to highlight"
      on.pointerup={lift()}
      on.pointerleave={lift()}
      on.pointercancel={@held = none}
    >
      for position, word in words key position {
        is_wet = @held is some((from, to)) and Span.between(from, to).has(position)
        <span
          data-pen={if is_wet { @pen } else { marks.pen_at(@draft.marks, position) }}
          id="word-{position}"
          role="button"
          tabindex={if position == @cursor { 0 } else { -1 }}
          on.focus={@cursor = position}
          on.keydown={take_key(event, position)}
          on.pointerdown={if event.button == 0 { @held = (position, position) }}
          on.pointerenter={@held = @held.map(ends => (ends.0, position))}
        >
          "{word} "
        </span>
      }
    </p>
    <small class="hint">
      if @first_press is none {
        "Highlight {@pen.hint}: press the first word and the last, or drag with a mouse. "
        "On a keyboard, use the arrows and Space. You can also just fill in the fields."
      } else {
        "Press the last word to extend the highlight, or pick another pen."
      }
    </small>
  </div>
}
