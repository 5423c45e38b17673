// The bar along the top, and everything that can open over any screen.
import icons { Drawing, Icon }
import router
import widgets/dialog
import widgets/toasts
import widgets/tooltips
import ../store
import ./backups { DataNotice }
import ./case_sheet { CaseSheet }
import ./commands { CommandDialogs }
import ./icon_button { IconButton }
import ./opened

pub view Frame(children: view()) {
  <div class="shell" on.keydown={commands.press(event)}>
    <header>
      <a class="brand" href="/"><Icon name={icons.scale}/>"Dispute Desk"</a>
      <nav>
        <NavLink to="/" label="Today" icon={icons.sun}/>
        <NavLink to="/board" label="Board" icon={icons.square_kanban}/>
        <NavLink to="/ledger" label="Ledger" icon={icons.wallet}/>
        <NavLink to="/import" label="Import" icon={icons.inbox}/>
        <NavLink to="/rules" label="Rules" icon={icons.book_open}/>
      </nav>
      <Tools/>
    </header>
    <DataNotice/>
    children()
    if opened.case is some(case) { <CaseSheet key={case.id} case={case}/> }
    <CommandDialogs/>
    <dialog.ConfirmDialog/>
    <toasts.ToastList/>
    <tooltips.Tooltips/>
  </div>
}

view NavLink(to: Href, label: Str, icon: Drawing) {
  is_current = "{to}" == "/{router.segments().join("/")}"

  <a href={to} aria-current={if is_current { "page" }}>
    <Icon name={icon}/>{label}
  </a>
}

view Tools() {
  <div class="row">
    <IconButton
      label="Find a case or a command"
      icon={icons.search}
      on.click={commands.run(:find)}
    />
    <IconButton
      label="Undo the last change"
      icon={icons.undo_2}
      disabled={not store.can_undo}
      on.click={store.undo()}
    />
    <IconButton
      label="Redo"
      icon={icons.redo_2}
      class="wide-only"
      disabled={not store.can_redo}
      on.click={store.redo()}
    />
    <button class="primary" aria-label="Add a dispute" on.click={commands.run(:add_dispute)}>
      <Icon name={icons.plus}/><span class="wide-only">"Add a dispute"</span>
    </button>
  </div>
}
