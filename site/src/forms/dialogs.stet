// A form in a dialog, and the button that opens one.
import icons { Icon }
import widgets/dialog

pub view AddButton(label: Str, ...button) {
  <button class="primary end" ...><Icon name={icons.plus}/>{label}</button>
}

pub view FormDialog(title: Str, children: view(), on.close) {
  <dialog.Dialog aria-label={title} class="form-dialog" on.close={on.close()}>
    <h2>{title}</h2>
    children()
  </dialog.Dialog>
}

pub view FormButtons(children: view(), on.cancel) {
  <footer>
    <button class="primary">"Save"</button>
    <button type="button" on.click={on.cancel()}>"Cancel"</button>
    children()
  </footer>
}
