// The small picture that tells one sample from another.
import icons { Icon }
import ../../share/product { Category }
import ../../src/samples { Sample }

table icon_of(category: Category) -> icons.Drawing {
  :homeware   => icons.coffee
  :prints     => icons.image
  :stationery => icons.notebook_pen
  :books      => icons.book_open
  :bags       => icons.shopping_bag
  :clothing   => icons.shirt
  :jewelry    => icons.gem
  :toys       => icons.puzzle
  :replicas   => icons.amphora
  :other      => icons.gift
}

pub view SamplePicture(sample: Sample) {
  <span class="picture tint-{Int(sample.product.category) % 6 + 1}">
    <Icon name={icon_of(sample.product.category)}/>
  </span>
}
