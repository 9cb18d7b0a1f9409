import icons { Icon }
import site
import widgets/toasts
import widgets/tooltips
import ./views/category { CategoryPage }
import ./views/sidebar { Sidebar }

const config = site.Config { base: "./" }

view Page() {
  <div class="app">
    <header class="top-bar">
      <span class="brand"><Icon name={icons.folder_tree}/>"Shelfwise"</span>
    </header>
    <Sidebar/>
    <CategoryPage/>
    <toasts.ToastList/>
    <tooltips.Tooltips/>
  </div>
}
