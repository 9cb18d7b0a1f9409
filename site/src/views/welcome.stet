import ../dialogs
import ../rules/sample
import ../transfer

// Shown until the sample shop is first changed.
pub view Welcome() {
  <aside class="welcome">
    <p>
      <strong>"This is a sample shop."</strong>
      " All its furniture needs dimensions, and lamps also need a bulb type."
    </p>
    <div class="row">
      <button class="small" on.click={try_a_move()}>"What if Lamps moved to Outdoor?"</button>
      <button class="small" on.click={transfer.start_empty()}>"Start with my products"</button>
    </div>
  </aside>
}

fn try_a_move() {
  dialogs.open(:relocate(:category(sample.category("Lamps")), sample.category("Outdoor")))
}
