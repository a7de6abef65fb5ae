// The page's frame.
import ./desk
import ./views/results { Results }

view Page() {
  if desk.is_loading { return }

  <header class="masthead">
    <div class="inner">
      <p class="brand">"Mat to Medal"</p>
      <h1>{desk.title}</h1>
    </div>
  </header>
  <main class="inner"><Results/></main>
}
