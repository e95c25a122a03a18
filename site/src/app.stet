// The page's frame.
import ./study { Study }

view Page() {
  <div class="page">
    <header>
      <h1>"Spotting the " <em>"Sore Foot"</em></h1>
    </header>
    <main><Study/></main>
  </div>
}
