// The notice that this pond was opened in place of an address that names none.

var is_showing = false

pub fn show() { @is_showing = true }

pub fn dismiss() { @is_showing = false }

pub view Notice() {
  // Unlike a status, an alert is announced even if it arrives with the page.
  if @is_showing {
    <p class="notice" role="alert">"There’s no pond at that address, so here is another."</p>
  }
}
