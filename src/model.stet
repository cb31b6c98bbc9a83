// README.md's definitions of a reading, a survivor and a verdict, with no thought for what they'd
// cost to work out. Only claims use this module. A position counts links in recording order.
import ./answers { Answers }
import ./proofs/ranks
import ./readings { SearchSpace }
import ./targets { Span }
import ./verdicts { Verdict, named_targets }

pub spec data Problem { space: SearchSpace, answers: Answers }

pub spec data Placement { position: Int, record: Span }
pub spec data Reading { placed: List<Placement> }

// Whether the record is at one of the link's targets, and passes its own tests there.
pub spec fn Problem.passes(self, position: Int, record: Span) -> Bool {
  0 <= position < @space.low_bits.size
    and record.start % @space.modulus == @space.low_bits[position] % @space.modulus
    and @space.area.start <= record.start < record.end <= @space.area.end
    and @answers.at(@space.numbers[position], record.start) == record.end - record.start
}

// Its records pass their own tests, lie in recording order and share no bytes.
pub spec fn Problem.is_reading(self, reading: Reading) -> Bool {
  placed = reading.placed
  (every one in placed { @passes(one.position, one.record) })
    and every j in 0..placed.size, i in 0..j {
      placed[i].position < placed[j].position and placed[i].record.end <= placed[j].record.start
    }
}

// No reading places more links.
pub spec fn Problem.is_best(self, reading: Reading) -> Bool {
  opaque
  @is_reading(reading) and every other: Reading {
    if @is_reading(other) { other.placed.size <= reading.placed.size }
  }
}

pub spec fn Reading.places(self, position: Int, record: Span) -> Bool {
  any one in @placed { one.position == position and one.record == record }
}

pub spec fn Problem.survives(self, position: Int, record: Span) -> Bool {
  opaque
  any reading: Reading { @is_best(reading) and reading.places(position, record) }
}

// Whether these are all of the link's survivors, each once and in file order.
pub spec fn Problem.are_survivors(self, position: Int, records: [Span]) -> Bool {
  opaque
  (every record: Span { records.has(record) == @survives(position, record) })
    and (every j in 0..records.size, i in 0..j { records[i].start < records[j].start })
}

// Every best reading gives the link this record.
pub spec fn Problem.is_certain(self, position: Int, record: Span) -> Bool {
  opaque
  every reading: Reading {
    if @is_best(reading) { reading.places(position, record) }
  }
}

// The verdict names all the link's survivors. It's uncertain exactly when there are several, and
// restored exactly when the best readings agree. That leaves one right verdict for each link.
pub spec fn Problem.is_verdict(self, position: Int, verdict: Verdict) -> Bool {
  opaque
  @are_survivors(position, named_targets(verdict))
    and (verdict is :uncertain(_)) == (named_targets(verdict).size > 1)
    and every record: Span {
      (verdict == :restored(record)) == @is_certain(position, record)
    }
}

// Suppose that wrapping is all that happened to a file, so that `truth`, which is where its records
// were written, places every link. Then however many look-alikes it has, no link is lost or
// restored to the wrong place, and no list of candidates lacks the right one.
pub proof fn sound_file_is_never_misread(
  problem: Problem,
  truth: Reading,
  one: Placement,
  verdict: Verdict,
) {
  require problem.is_reading(truth), truth.placed.size == problem.space.low_bits.size
  require truth.placed.has(one), problem.is_verdict(one.position, verdict)
  claim verdict is not :lost and named_targets(verdict).has(one.record)
  claim if verdict is :restored(record) { record == one.record }

  prove problem.is_best(truth) by { ranks.best_readings_have_best_size(problem) }
}
