// The bar along the top, and everything that can open over any screen.
import icons { Icon }
import router
import widgets/toasts
import widgets/tooltips
import ../store
import ./case_sheet { CaseSheet }
import ./opened

pub view Frame(children: view()) {
  live section = router.segments().first() else ""

  <div class="shell">
    <header>
      <a class="brand" href="/"><Icon name={icons.scale}/>"Dispute Desk"</a>
      <nav>
        <a href="/" aria-current={if @section == "" { "page" }}>
          <Icon name={icons.sun}/>"Today"
        </a>
      </nav>
      <Tools/>
    </header>
    children()
    if opened.case is some(case) { <CaseSheet key={case.id} case={case}/> }
    <toasts.ToastList/>
    <tooltips.Tooltips/>
  </div>
}

view Tools() {
  <div class="row">
    <button
      class="ghost icon"
      aria-label="Undo the last change"
      data-tip="Undo"
      disabled={not store.can_undo}
      on.click={store.undo()}
    >
      <Icon name={icons.undo_2}/>
    </button>
    <button
      class="ghost icon wide-only"
      aria-label="Redo"
      data-tip="Redo"
      disabled={not store.can_redo}
      on.click={store.redo()}
    >
      <Icon name={icons.redo_2}/>
    </button>
  </div>
}
