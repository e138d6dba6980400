// The first screen, which has a card for each sample.
import icons { Icon }
import ../../src/samples { Sample }
import ./layout { Shell }

view CounterScreen() at "/" in Shell {
  live all_samples = await Server.samples.list()

  <header>
    <hgroup>
      <h1>"On the counter"</h1>
      <p>"Pick the sample that a visitor is looking at, and ask the most they would pay."</p>
    </hgroup>
  </header>
  if @all_samples.is_empty() {
    <div class="empty"><Icon name={icons.store}/><h2>"Nothing is on the counter"</h2></div>
  }
  <ul class="sample-cards">
    for sample in @all_samples { <SampleCard sample={sample}/> }
  </ul>
}

view SampleCard(sample: Sample) {
  <li class="card sample-card">
    <h3>{sample.product.name}</h3>
    <p class="muted">{sample.product.category.label}</p>
  </li>
}
