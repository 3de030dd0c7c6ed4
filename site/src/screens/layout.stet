// The frame around every screen.
import icons { Icon }
import router
import widgets/dialog
import widgets/toasts
import widgets/tooltips
import ../parts/safekeeping { RegisterNotice }
import ../store

pub view Layout(children: view()) {
  <div class="shell side">
    <header>
      <a class="brand" href="/">
        <Icon name={icons.feather}/><bdi>{store.register.masthead.english.magazine}</bdi>
      </a>
      <nav>
        <NavLink section="" href="/"><Icon name={icons.lamp_desk}/>"Desk"</NavLink>
        <NavLink section="packets" href="/packets"><Icon name={icons.inbox}/>"Packets"</NavLink>
        <NavLink section="letters" href="/letters">
          <Icon name={icons.mail}/>"Letters"
        </NavLink>
        <NavLink section="issues" href="/issues"><Icon name={icons.book_open}/>"Issues"</NavLink>
        <NavLink section="people" href="/people"><Icon name={icons.users}/>"People"</NavLink>
        <NavLink section="settings" href="/settings">
          <Icon name={icons.settings}/>"Settings"
        </NavLink>
      </nav>
      <div class="row">
        <button
          class="ghost small"
          aria-label="Undo"
          disabled={not store.can_undo}
          on.click={store.step_back()}
        >
          <Icon name={icons.undo_2}/><span class="wide-only">"Undo"</span>
        </button>
        <button
          class="ghost small"
          aria-label="Redo"
          disabled={not store.can_redo}
          on.click={store.step_forward()}
        >
          <Icon name={icons.redo_2}/><span class="wide-only">"Redo"</span>
        </button>
      </div>
    </header>
    <main class="flow"><RegisterNotice/> children()</main>
    <dialog.ConfirmDialog/>
    <toasts.ToastList/>
    <tooltips.Tooltips/>
  </div>
}

view NavLink(section: Str, children: view(), ...a) {
  <a aria-current={if (router.segments().first() else "") == section { "page" }} ...>
    children()
  </a>
}

pub view NotFound(what: Str) {
  <div class="empty">
    <h1>"There's no such {what}"</h1>
    <a href="/">"Back to the desk"</a>
  </div>
}
