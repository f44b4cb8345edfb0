import widgets/tabs
import widgets/tooltips
import ./county_screen { CountyScreen }
import ./cuts_screen { CutsScreen }
import ./keys
import ./masthead { Masthead }
import ./navigation { Screen }
import ./results_screen { ResultsScreen }
import ./workspace

view Page() {
  <main class="page" on.keydown={keys.press(event)}>
    <Masthead/>
    <tabs.Tabs
      id="screens"
      aria-label="Screens"
      items={Screen.all}
      selected={navigation.screen}
      on.select={navigation.show(value)}
    >
      view label(screen) { {screen.label} }
    </tabs.Tabs>
    <tabs.Panel id="screens">
      match navigation.screen {
        :county => <CountyScreen schedule={workspace.schedule}/>
        :cuts => <CutsScreen schedule={workspace.schedule}/>
        :results => <ResultsScreen schedule={workspace.schedule}/>
      }
    </tabs.Panel>
    <tooltips.Tooltips/>
  </main>
}
