import server/scenarios
import ./account { signed_in }
import ./main { play }
import ./cards

with scenarios

test "a range of badges is added whole, or not at all" {
  play(() => {
    admin = signed_in("admin")
    expect admin.send(Server.stock.add(3, 5)) == 3
    expect admin.send(Server.stock.add(9, none)) == 1
    expect admin.send(Server.stock.add(1, 3)) fails e
      and e.message == "Badge 3 is already in stock."
    expect admin.send(Server.stock.add(8, 7)) fails e and e.field == "last"
    expect admin.send(Server.stock.add(100, 300)) fails e and e.field == "last"
    expect admin.send(Server.cards.all()).map(card => card.number) == [3, 4, 5, 9]
  })
}
