// This makes `element` the browser's own, below.
import browser
import site
import widgets/dialog
import widgets/toasts
import widgets/tooltips
import ./keys
import ./pinch
import ./views/actions { Actions }
import ./views/field
import ./views/help { Help }
import ./views/inspector { Readout }
import ./views/key { Key }
import ./views/link_offer { LinkOffer }
import ./views/pit_table { PitTable }
import ./views/pocket_table { PocketTable }
import ./views/prices { Prices }
import ./views/results { Results }
import ./views/slice { Slice }
import ./views/terms_form { TermsForm }
import ./views/toolbar { Toolbar }
import ./views/year_table { YearTable }

const config = site.Config { base: "./" }

view Page() {
  <div
    class="page"
    on.mount={
      field.enter_before_each_press(element)
      pinch.watch(element)
    }
    on.keydown={keys.press(event)}
  >
    <header>
      <hgroup>
        <h1>"Ore Pit Outline"</h1>
        <p>"Paint the ground, and see the most profitable pit that could be dug in it."</p>
      </hgroup>
      <Actions/>
    </header>
    <main>
      <section class="panel stage" aria-label="The slice">
        <Toolbar/><Slice/><Readout/><Key/>
      </section>
      <div class="panel summary"><Results/></div>
      <div class="panel terms"><TermsForm/></div>
      <section class="panel prices" aria-label="Price"><Prices/></section>
      <section class="panel pockets" aria-label="Pockets"><PocketTable/></section>
      <section class="panel pits" aria-label="Pit by pit"><PitTable/></section>
      <section class="panel years" aria-label="The schedule"><YearTable/></section>
    </main>
    <Help commands={keys.commands}/>
    <LinkOffer/>
    <dialog.ConfirmDialog/>
    <toasts.ToastList/>
    <tooltips.Tooltips/>
  </div>
}
