import ./example
import ./street { Street }

var job = example.harbor_road()

view Page() {
  <div class="page">
    <header class="masthead dark">
      <div><h1>"Which Cable Box Next"</h1></div>
    </header>
    <main><Street job={@job} step={@job.step()}/></main>
  </div>
}
