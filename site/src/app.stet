import widgets/tooltips
import ./cuts_screen { CutsScreen }
import ./workspace

view Page() {
  <main class="page">
    <h1>{workspace.county.name}</h1>
    <CutsScreen schedule={workspace.schedule}/>
    <tooltips.Tooltips/>
  </main>
}
