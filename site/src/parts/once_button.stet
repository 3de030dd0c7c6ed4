// A button that ignores the second half of a double click. It's for one that goes away when it's
// pressed, since another row's may then move under the pointer.
pub view OnceButton(children: view(), on.press, ...button) {
  <button on.click={if event.click_count <= 1 { on.press() }} ...>
    children()
  </button>
}
