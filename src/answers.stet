// What the header tests would answer for every target of every link. The program makes few of those
// tests, so only claims use this module.

pub spec data Answers { sizes: List<List<Int?>> }  // by link, and then by offset

// The size of the link's record if it's at `start`, or none if that target fails.
pub spec fn Answers.at(self, link: Int, start: Int) -> Int? {
  opaque
  (try @sizes.get(link)).get(start) else none
}

// The same answers, with the links taken in this order.
pub spec fn Answers.in_order(self, order: [Size]) -> Answers {
  opaque

  claim every position in 0..order.size, start: Size {
    result.at(position, start) == @at(order[position], start)
  }

  Answers { sizes: order.map(link => @sizes.get(link) else []) }
}
