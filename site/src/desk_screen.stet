// The first screen, which has every badge.
import ../../src/stock
import ./layout { Layout }

view DeskScreen() at "/" in Layout {
  live numbers = await Server.stock.numbers()

  <header>
    <h1>"Badge desk"</h1>
    <button on.click={Server.sign_out("/")}>"Sign out"</button>
  </header>
  <ul class="list">
    for number in @numbers { <li>"{number}"</li> }
  </ul>
}
