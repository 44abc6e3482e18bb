// What the screens share.
import icons { Icon }
import router
import widgets/dialog
import widgets/toasts
import ../../src/account
import ./sign_in { SignInAgain }

// Goes around every screen.
pub view Layout(children: view()) {
  <title>"Our Backup Laboratory"</title>
  if Server.session_ended { <SignInAgain/> }

  // An invisible screen keeps its typing and its scroll position.
  <div class.signed-out={Server.session_ended}>children()</div>
  <dialog.ConfirmDialog/>
  <toasts.ToastList/>

  // The last title wins, and the screen's may be private.
  if Server.session_ended { <title>"Sign in again"</title> }
}

pub view VisitorLayout(children: view()) in Layout { <main class="flow narrow">children()</main> }

// Goes around the screens that need an account.
pub view Shell(children: view()) in Layout {
  live me = await Server.account.me()

  // Shows what other people have done meanwhile.
  task live { await Server.follow_changes() }

  <div class="shell side">
    <header>
      <Brand/>
      <nav>
        if @me.is_coordinator {
          <NavLink sections={["trial"]} href="/trial">
            <Icon name={icons.waves}/>"Trial closure"
          </NavLink>
          <NavLink sections={["proposals"]} href="/proposals">
            <Icon name={icons.send}/>"Proposals"
          </NavLink>
        }
        if @me.lab is not none or not @me.is_coordinator {
          <NavLink sections={["", "tests"]} href="/">
            <Icon name={icons.flask_conical}/>"Our lab"
          </NavLink>
        }
        if @me.lab is some(lab) and lab.is_confirmed and lab.status is not :waiting {
          <NavLink sections={["requests"]} href="/requests" count={lab.to_answer}>
            <Icon name={icons.inbox}/>
            "Requests"
          </NavLink>
        }
        if @me.sees_network {
          <NavLink sections={["capacity"]} href="/capacity">
            <Icon name={icons.layers}/>
            "Shared capacity"
          </NavLink>
          <NavLink sections={["labs", "catalog", "people"]} href="/labs" count={@me.labs_to_admit}>
            <Icon name={icons.building_2}/>
            "Labs"
          </NavLink>
        }
      </nav>
      <div class="row account">
        <a href="/account" aria-label="Your account">
          <Icon name={icons.circle_user}/>
          <span class="wide-only">{@me.name}</span>
        </a>
        // This waits for unfinished saves itself, and holds even if the tab is closed meanwhile.
        <button class="ghost small end" on.click={Server.sign_out("/")}>"Sign out"</button>
      </div>
    </header>
    <main class="flow">children()</main>
  </div>
}

pub view Brand() {
  <a class="brand" href="/"><Icon name={icons.droplets}/>"Our Backup Laboratory"</a>
}

// `sections` are the first segments of the addresses that the link stands for, and `count` is how
// many things are waiting there.
view NavLink(sections: [Str], count: Int = 0, children: view(), ...a) {
  live is_current = sections.has(router.segments().first() else "")

  <a aria-current={if @is_current { "page" }} ...>
    children()
    if count > 0 { <span class="badge primary count">{count}</span> }
  </a>
}

// An input and its label. If what's typed is refused, Stet puts the reason after the label, inside
// the div.
pub view Field(label: Str, ...input) {<div><label>{label} <input .../></label></div>}

pub view HintedField(label: Str, hint: Str, ...input) {
  <div class="hinted"><label>{label} <input .../></label><small class="muted">{hint}</small></div>
}

pub view FormButtons(action: Str, on.cancel) {
  <footer>
    <button type="button" on.click={on.cancel()}>"Cancel"</button>
    <button class="primary">{action}</button>
  </footer>
}

pub view NoteField() {
  <div><label>"Note to them (optional)" <textarea name="note" rows="2"></textarea></label></div>
}
