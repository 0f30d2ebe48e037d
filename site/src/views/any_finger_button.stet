// A button that can be pressed while drumming.

// A finger makes no click while another is on a drum, so this goes by the finger lifting.
pub view AnyFingerButton(children: view(), on.press, ...button) {
  <button
    on.pointerup={if event.touch { on.press() }}
    on.click={if not event.touch { on.press() }}
    ...
  >
    children()
  </button>
}
