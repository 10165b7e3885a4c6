// A box to write in, with keys for the marks that most keyboards lack.
import browser
import unicode
import ../../share/marks
import ../../share/marks { Mark }

// The box's own spelling aids are off, since they would turn Yoruba into English.
pub view YorubaBox(box_id: HtmlName, label: Str, text: Str, on.mark: Text, ...textarea) {
  fn press(mark: Mark) {
    caret = caret_in(box_id, text)
    before_caret = marks.toggle(text[..caret], mark)
    on.mark(before_caret + text[caret..])
    Window.place_caret(box_id, before_caret)
  }

  <div class="box">
    <div>
      <textarea
        id={box_id}
        aria-label={label}
        lang="yo"
        rows="1"
        spellcheck="false"
        autocorrect="off"
        required
        ...
      ></textarea>
    </div>
    <div class="keys" role="group" aria-label="Marks for {label}">
      for mark in Mark.all {
        // Taking the focus would close a phone's keyboard.
        <button
          type="button"
          class="small"
          aria-label={mark.label}
          title="Put this on the letter before the cursor"
          on.mousedown.prevent={}
          on.click={press(mark)}
        >
          <b lang="yo">{mark.sample}</b>
          {mark.label}
        </button>
      }
    </div>
  </div>
}

// The browser counts in UTF-16 units, and this returns a position in bytes.
fn caret_in(box_id: Str, text: Str) -> Int {
  box = document.get_element_by_id(box_id)?.as<HTMLTextAreaElement>() else return text.size
  var units_left = box.selection_end
  for (at, letter) in unicode.char_indices(text) {
    if units_left <= 0 { return at }
    units_left -= if Int(letter) > 0xffff { 2 } else { 1 }
  }

  text.size
}
