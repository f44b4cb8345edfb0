import widgets/dialog
import widgets/tabs
import widgets/toasts
import widgets/tooltips
import ./county_screen { CountyScreen }
import ./cuts_screen { CutsScreen }
import ./keys
import ./masthead { Masthead }
import ./navigation { Screen }
import ./results_screen { ResultsScreen }
import ./workspace

view Page() {
  <main class="page" on.keydown={keys.press(event)}>
    <Masthead/>
    if workspace.is_unreadable {
      <p class="alert warning">
        "The county saved in this browser couldn't be read, so this is the example."
      </p>
    }
    <tabs.Tabs
      id="screens"
      aria-label="Screens"
      items={Screen.all}
      selected={navigation.screen}
      on.select={navigation.show(value)}
    >
      view label(screen) { {screen.label} }
    </tabs.Tabs>
    <tabs.Panel id="screens">
      match navigation.screen {
        :county => <CountyScreen schedule={workspace.schedule}/>
        _
          if workspace.county.districts.is_empty()
            or workspace.county.areas.is_empty() => <NothingYet/>
        :cuts => <CutsScreen schedule={workspace.schedule}/>
        :results => <ResultsScreen schedule={workspace.schedule}/>
      }
    </tabs.Panel>
    <dialog.ConfirmDialog/>
    <toasts.ToastList/>
    <tooltips.Tooltips/>
  </main>
}

view NothingYet() {
  <div class="empty">
    <h2>"There's nothing to trim yet"</h2>
    <p>"A county needs at least one area, and a district that covers it."</p>
    <button class="primary" on.click={navigation.show(:county)}>"Enter areas and districts"</button>
  </div>
}
