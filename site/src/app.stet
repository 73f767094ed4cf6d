import ./art/company { Company, describe }
import ./rules/powers { Powers }

view Page() {
  live powers = Powers()

  <main class="light">
    <h1>"The Ringmaster Steps Down"</h1>
    <svg class="scene" viewBox="0 0 800 460" role="img" aria-label={describe(@powers)}>
      <rect width="800" height="460" fill="#8fb8c9"/>
      <Company powers={@powers} moods={[:calm, :glad, :cross, :glad, :calm, :cross]} lit={[:tent]}/>
    </svg>
  </main>
}
