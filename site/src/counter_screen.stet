// The first screen, which has a card for each sample.
import icons { Icon }
import ../../src/account
import ../../src/cards { Card }
import ../../src/samples { Sample }
import ./amounts
import ./charts/staircase { SmallStaircase }
import ./layout { Shell }
import ./sample_picture { SamplePicture }
import ./verdict

view CounterScreen() at "/" in Shell {
  live all_cards = await Server.cards.list()
  live is_buyer = await Server.account.is_buyer()
  live on_counter = @all_cards.filter(card => card.sample.is_on_counter)
  live put_away = @all_cards.filter(card => not card.sample.is_on_counter)

  <header>
    <hgroup>
      <h1>"On the counter"</h1>
      <p>"Pick the sample that a visitor is looking at, and ask the most they would pay."</p>
    </hgroup>
    if @is_buyer {
      <a class="button primary" href="/samples/new"><Icon name={icons.plus}/>"Add a sample"</a>
    }
  </header>
  if @on_counter.is_empty() {
    <div class="empty">
      <Icon name={icons.store}/>
      <h2>"Nothing is on the counter"</h2>
      <p>"Once the buyer adds a sample, staff can report what visitors would pay for it."</p>
    </div>
  } else {
    <SampleCards cards={@on_counter}/>
  }
  if not @put_away.is_empty() {
    <section><h2>"Off the counter"</h2><SampleCards cards={@put_away}/></section>
  }
}

view SampleCards(cards: [Card]) {
  <ul class="sample-cards">
    for card in cards key card.sample.id {
      <SampleCard sample={card.sample} needs_answers={card.needs_answers}/>
    }
  </ul>
}

view SampleCard(sample: Sample, needs_answers: Bool) {
  <li class="card sample-card">
    <div class="heading">
      <SamplePicture sample={sample}/>
      <div>
        <h3><a href="/samples/{sample.id}">{sample.product.name}</a></h3>
        <p class="muted">"{sample.demand.asked.with_noun("visitor", "visitors")} asked"</p>
        if needs_answers {
          <span class="badge warning">{verdict.needs_more_answers}</span>
        }
      </div>
    </div>
    <div class="stack">
      <SmallStaircase demand={sample.demand}/>
      <p class="summary">{summary(sample)}</p>
    </div>
  </li>
}

fn summary(sample: Sample) -> Text {
  demand = sample.demand
  if demand.asked == 0 { return "No answers yet" }
  if demand.half_would_pay() is some(price) {
    return "Half would pay {amounts.short(price, sample.currency)}"
  }

  "{demand.interested()} of {demand.asked} interested"
}
