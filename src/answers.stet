// What the header tests would answer for every target of every link. The program makes few of those
// tests, so only claims use this module.

pub spec data Answers { sizes: List<List<Int?>> }  // by link, and then by offset

// The size of the link's record if it's at `start`, or none if that target fails.
pub spec fn Answers.at(self, link: Int, start: Int) -> Int? {
  opaque
  (try @sizes.get(link)).get(start) else none
}
