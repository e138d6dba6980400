import server/scenarios { TestClient, anonymous }
import ../share/money { Price }
import ./account { joined, signed_in }
import ./answers { report_all }
import ./main { play }
import ./samples { add_sample }

with scenarios

fn times(count: Size, price: Price) -> List<Price> { List.filled(count, price) }

fn sent_to(user: TestClient) -> List<(Text, Bool)> {
  user.send(Server.cards.list()).map(card => (card.sample.product.name, card.needs_answers))
}

test "cards that need answers come first, each group is newest first, and a stranger gets none" {
  play(() => {
    (buyer, ann) = (signed_in("buyer"), joined("ann"))
    expect sent_to(ann).is_empty()
    ids = ["A", "B", "C", "D", "E"].map(name => add_sample(buyer, name))
    report_all(ann, ids[0], times(29, 10))
    report_all(ann, ids[1], times(30, 10))
    buyer.send(Server.samples.set_on_counter(ids[2], false))
    report_all(ann, ids[4], [], uninterested: 30)

    expected: List<(Text, Bool)> = [
      ("D", true), ("A", true), ("E", false), ("C", false), ("B", false),
    ]
    expect sent_to(ann) == expected and sent_to(buyer) == expected
    expect anonymous().send(Server.cards.list()) fails e and e.kind is :signed_out
  })
}
