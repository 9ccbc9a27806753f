import site
import widgets/toasts
import widgets/tooltips
import ./views/bill { Bill }
import ./views/composer { Composer }
import ./views/details { Details }
import ./views/preview { Preview }

const config = site.Config { base: "./", render: :in_browser }

view Page() {
  <div class="app">
    <header class="masthead">
      <span class="logo" aria-hidden="true">"ã"</span>
      <hgroup>
        <h1>"Text Message Cost Editor"</h1>
        <p class="wide-only">
          "One ã shrinks a message from 160 characters to 70. See what that costs a city."
        </p>
      </hgroup>
    </header>
    <main>
      <Composer/>
      <Bill/>
      <Preview/>
      <Details/>
    </main>
    <toasts.ToastList/>
    <tooltips.Tooltips/>
  </div>
}
