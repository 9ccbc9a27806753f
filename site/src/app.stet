import site
import widgets/toasts
import widgets/tooltips
import ./views/bill { Bill }
import ./views/composer { Composer }
import ./views/details { Details }
import ./views/masthead { Masthead }
import ./views/preview { Preview }

const config = site.Config { base: "./", render: :in_browser }

view Page() {
  <div class="app">
    <Masthead/>
    <main>
      <Composer/>
      <Bill/>
      <Preview/>
      <Details/>
    </main>
    <toasts.ToastList/>
    <tooltips.Tooltips/>
  </div>
}
