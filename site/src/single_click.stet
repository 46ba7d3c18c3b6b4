// A button whose first click changes what's under the pointer. The table's rows change places,
// another piece of advice comes up, or Find turns into Stop. The second half of a double click
// would press that unseen, so it's ignored.
pub view SingleClickButton(on.press, children: view(), ...button) {
  <button on.click={if event.click_count < 2 { on.press() }} ...>
    children()
  </button>
}
