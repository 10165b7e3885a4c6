// A box to write in, with keys for the marks that most keyboards lack.
import browser
import unicode
import ../../share/marks
import ../../share/marks { Mark }

// The box's own spelling aids are off, since they would turn Yoruba into English.
pub view YorubaBox(box_id: HtmlName, label: Str, ...textarea) {
  // A mark is entered as if it were typed, since that's what the page keeps through a reload.
  fn press(mark: Mark) {
    box = document.get_element_by_id(box_id)?.as<HTMLTextAreaElement>() else panic("it's drawn")
    before_caret = first_units(box.value, box.selection_end)
    marked = marks.toggle(before_caret, mark)
    box.focus()
    if marked == before_caret { return }
    box.set_selection_range(0, box.selection_end)
    _ = document.exec_command(:insert_text, marked)
  }

  <div class="box">
    <div>
      <textarea
        id={box_id}
        aria-label={label}
        lang="yo"
        rows="1"
        spellcheck="false"
        autocorrect="off"
        required
        ...
      ></textarea>
    </div>
    <div class="keys" role="group" aria-label="Marks for {label}">
      for mark in Mark.all {
        // Taking the focus would close a phone's keyboard.
        <button
          type="button"
          class="small"
          aria-label={mark.label}
          title="Put this on the letter before the cursor"
          on.mousedown.prevent={}
          on.click={press(mark)}
        >
          <b lang="yo">{mark.sample}</b>
          {mark.label}
        </button>
      }
    </div>
  </div>
}

// The browser counts in UTF-16 units.
fn first_units(text: Str, count: Int) -> Text {
  var units_left = count
  for (at, letter) in unicode.char_indices(text) {
    if units_left <= 0 { return text[..at] }
    units_left -= if Int(letter) > 0xffff { 2 } else { 1 }
  }

  text
}
