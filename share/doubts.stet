// Says when a sample's answers are too few to go by.

pub const enough_answers = 30
const enough_buyers = 5

pub type Doubt = few_buyers(Size) | few_asked

// `best_buyers` would buy at the best price, and is none if no price is named. Before anyone is
// asked, there's no estimate to doubt.
pub fn about(asked: Size, best_buyers: Size?) -> Doubt? {
  claim (result is not none) == (1 <= asked < 30 or (best_buyers is some(buyers) and buyers < 5))

  if best_buyers is some(buyers) and buyers < enough_buyers { return :few_buyers(buyers) }
  if 1 <= asked < enough_answers { :few_asked } else { none }
}
