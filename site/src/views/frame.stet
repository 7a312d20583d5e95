// What's around every screen.
import icons { Icon }
import router
import widgets/dialog
import widgets/toasts
import widgets/tooltips
import ../desk
import ../keys
import ../prompts
import ./case_sheet { CaseSheet }
import ./forms { OpenForm }
import ./import_question { ImportQuestion }
import ./restore_question { RestoreQuestion }

pub view Frame(children: view()) {
  <div class="shell" on.keydown={keys.press(event)}>
    <header>
      <a class="brand" href="/">
        <Logo/>"When to Chase"
      </a>
      <nav>
        <NavLink section="" icon={icons.square_kanban} label="Board"/>
        <NavLink
          section="follow-ups"
          icon={icons.mail}
          label="Follow-ups"
          count={desk.letters_ready}
        />
        <NavLink
          section="updates"
          icon={icons.phone_outgoing}
          label="Updates"
          count={desk.updates_owed}
        />
        <NavLink section="agencies" icon={icons.landmark} label="Agencies"/>
        <NavLink section="settings" icon={icons.settings} label="Settings"/>
      </nav>
      <div class="row">
        <button
          class="ghost icon"
          aria-label="Undo the last change"
          data-tip="Undo the last change"
          disabled={not desk.can_undo}
          on.click={desk.undo()}
        >
          <Icon name={icons.undo_2}/>
        </button>
        <button
          class="ghost icon"
          aria-label="Redo what was undone"
          data-tip="Redo what was undone"
          disabled={not desk.can_redo}
          on.click={desk.redo()}
        >
          <Icon name={icons.redo_2}/>
        </button>
        <button class="primary" on.click={prompts.start_new_case()}>
          <Icon name={icons.plus}/>"New case"
        </button>
      </div>
    </header>
    children()
    if prompts.opened_case is some(case) { <CaseSheet case={case}/> }
    <OpenForm/>
    <RestoreQuestion/>
    <ImportQuestion/>
    <dialog.ConfirmDialog/>
    <toasts.ToastList/>
    <tooltips.Tooltips/>
  </div>
}

view NavLink(section: Str, icon: icons.Drawing, label: Str, count: Int = 0) {
  live is_current = (router.segments().first() else "") == section

  <a
    href={if section.is_empty() { "/" } else { "/{section}" }}
    aria-current={if @is_current { "page" }}
  >
    <Icon name={icon}/>
    {label}
    if count > 0 { <span class="count">"{count}"</span> }
  </a>
}

// It's a view by itself since it's the one exception to app.stet's claim about the network.
view Logo() {
  <img src="/icon.svg" alt="" width="26" height="26"/>
}
