import widgets/tooltips
import ./chart { Chart }
import ./workspace

view Page() {
  <main class="page">
    <h1>{workspace.county.name}</h1>
    <section class="panel"><Chart schedule={workspace.schedule} cuts_made={0}/></section>
    <tooltips.Tooltips/>
  </main>
}
