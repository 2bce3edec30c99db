// The first screen.
import ./layout { Shell }

view OrdersScreen() at "/" in Shell {
  <title>"Orders"</title>
  <header><h1>"Orders"</h1></header>
  <p class="empty">"There are no orders yet."</p>
}
