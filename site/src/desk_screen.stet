// The first screen, which has every badge.
import ../../src/stock
import ./layout { Shell }

view DeskScreen() at "/" in Shell {
  live numbers = await Server.stock.numbers()

  <header>
    <h1>"Badge desk"</h1>
  </header>
  <ul class="list">
    for number in @numbers { <li>"{number}"</li> }
  </ul>
}
