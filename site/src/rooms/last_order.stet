// What the blending room says about the close of the shop, while one chapel order is left.
import ../game
import ../rules/jobs { Job }

fn is_last_order(job: Job) -> Bool { job is :chapel(order) and game.now.open_orders() == [order] }

pub view ApothecaryNotice(job: Job) {
  if is_last_order(job) {
    <p class="apothecary-notice">
      "After this last order, the apothecary will buy what's left in your jars."
    </p>
  }
}

pub view BenchWarning(job: Job) {
  if is_last_order(job) and game.now.batch is some(batch) and batch.has_blue_left() {
    <p class="bench-warning">"What's on your bench will be thrown out, and will fetch nothing."</p>
  }
}
