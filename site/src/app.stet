import site
import widgets/dialog
import widgets/toasts
import widgets/tooltips
import ./sample
import ./state/edits
import ./state/saving
import ./views/bill { Bill }
import ./views/composer { Composer }
import ./views/details { Details }
import ./views/masthead { Masthead }
import ./views/preview { Preview }

const config = site.Config { base: "./", render: :in_browser }

action start_over() {
  skip if running

  detail = "The sample will replace your message, neighborhoods, fields and rules."
  if await dialog.confirm("Start over?", detail, accept: "Start over", is_destructive: true) {
    edits.change(it => it = sample.vaccination_day())
  }
}

view Page() {
  <div class="app">
    <Masthead/>
    if saving.is_unreadable {
      <div class="notice">
        <p class="alert danger" role="alert">
          "Your saved work couldn't be read, so this is the sample."
        </p>
      </div>
    }
    <main>
      <Composer/>
      <Bill/>
      <Preview/>
      <Details/>
    </main>
    <footer class="small-print">
      "Your campaign is saved in this browser, and this page sends nothing. "
      <button class="link" on.click={start_over()}>"Start over from the sample"</button>
    </footer>
    <dialog.ConfirmDialog/>
    <toasts.ToastList/>
    <tooltips.Tooltips/>
  </div>
}
