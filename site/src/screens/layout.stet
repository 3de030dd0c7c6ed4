// The frame around every screen.
import icons { Icon }
import router
import ../store

pub view Layout(children: view()) {
  <div class="shell side">
    <header>
      <a class="brand" href="/">
        <Icon name={icons.feather}/><bdi>{store.register.masthead.english.magazine}</bdi>
      </a>
      <nav>
        <NavLink section="" href="/"><Icon name={icons.lamp_desk}/>"Desk"</NavLink>
      </nav>
    </header>
    <main class="flow">children()</main>
  </div>
}

view NavLink(section: Str, children: view(), ...a) {
  <a aria-current={if (router.segments().first() else "") == section { "page" }} ...>
    children()
  </a>
}

pub view NotFound(what: Str) {
  <div class="empty">
    <h1>"There's no such {what}"</h1>
    <a href="/">"Back to the desk"</a>
  </div>
}
