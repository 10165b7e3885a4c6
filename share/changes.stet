// One change that a relative has made to a message.

// A place in a message. The words have the odd spots, and the gaps around them have the even ones,
// so that adding a word next to another doesn't count as changing that one.
pub type Spot = Size

pub fn spot_of_word(index: Size) -> Spot { 2 * index + 1 }
pub fn spot_before_word(index: Size) -> Spot { 2 * index }

// Puts `words` in place of whatever is in the spots from `first` to `last`. That's usually one
// spot. `words` has keys with spaces between them, so two relatives agree when their changes are
// equal.
pub data Change { first: Spot, last: Spot, words: Text } where first <= last

pub fn Change.covers(self, spot: Spot) -> Bool { @first <= spot <= @last }
