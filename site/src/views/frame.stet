// The bar along the top, and everything that can open over any screen.
import icons { Icon }
import router
import widgets/tooltips

pub view Frame(children: view()) {
  live section = router.segments().first() else ""

  <div class="shell">
    <header>
      <a class="brand" href="/"><Icon name={icons.scale}/>"Dispute Desk"</a>
      <nav>
        <a href="/" aria-current={if @section == "" { "page" }}>
          <Icon name={icons.sun}/>"Today"
        </a>
      </nav>
    </header>
    children()
    <tooltips.Tooltips/>
  </div>
}
