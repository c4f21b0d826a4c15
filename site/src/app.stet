// A genetics puzzle: cross creatures with silly walks, count their offspring, and map their genes.
import ./views/stage { Stage }

view Page() {
  <main class="light">
    <header>
      <hgroup>
        <h1>"Genes for a " <em>"Silly"</em> " Walk"</h1>
        <p>"Four hidden genes. Which forms dominate, and in what order do they lie?"</p>
      </hgroup>
    </header>
    <Stage/>
  </main>
}
