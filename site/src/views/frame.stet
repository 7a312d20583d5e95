// What's around every screen.
import icons { Icon }
import router

pub view Frame(children: view()) {
  live section = router.segments().first() else ""

  <div class="shell">
    <header>
      <a class="brand" href="/">
        <img src="/icon.svg" alt="" width="26" height="26"/>"When to Chase"
      </a>
      <nav>
        <a href="/" aria-current={if @section == "" { "page" }}>
          <Icon name={icons.square_kanban}/>"Board"
        </a>
      </nav>
    </header>
    children()
  </div>
}
