// What the screens share.
import editing { Draft }
import widgets/combobox { Option }
import ./sign_in { SignInAgain }

// Goes around every screen.
pub view Layout(children: view()) {
  <title>"Volcano Station Downtime"</title>
  if Server.session_ended { <SignInAgain/> }

  // An invisible screen keeps its typing and its scroll position.
  <div class.signed-out={Server.session_ended}>children()</div>

  // The last title wins, and the screen's may be private.
  if Server.session_ended { <title>"Sign in again"</title> }
}

// An input and its label. If what's typed is refused, Stet puts the reason after the label, inside
// the div.
pub view Field(label: Str, ...input) {<div><label>{label} <input .../></label></div>}

// Chooses one id by its name. If that's removed meanwhile, it goes back to `prompt`.
pub view Select(label: Str, prompt: Str, options: List<Option>, edit id: Draft<Text>) {
  task drop_removed {
    run while not @id.text().is_empty() and not options.any(it => it.value == @id.text())

    await next_draw()  // If someone else has saved another choice, the draft takes that first.
    @id.set("")
  }

  <div>
    <label>
      {label}
      <select value={edit @id} required>
        <option value="">{prompt}</option>
        for option in options key option.value {
          <option value={option.value}>{option.label}</option>
        }
      </select>
    </label>
  </div>
}
