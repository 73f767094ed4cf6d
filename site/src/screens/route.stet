// The tour so far, as a row of stops that ends with the final show.
import ../story/towns { Town }

pub view Route(town: Int) {
  live stops = Town.all.map(stop => Text(stop.label)) + ["The final show"]

  <ol aria-label="The tour">
    for i, stop in @stops key i {
      <li
        class.passed={i < town}
        aria-current={if i == town { some("step") } else { none }}
        data-tip={stop}
      >
        <span class="sr-only">{stop}</span>
      </li>
    }
  </ol>
}
