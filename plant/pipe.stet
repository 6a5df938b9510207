// A pipe, which is always full. Pushing oil in at one end pushes as much out of the other.

import /oil/batch { amount_in, liters_in }
import /oil/parcel { Parcel }
import /oil/units { Liters }

// Which way oil moves. Forward is from a pipe's first end to its second.
pub type Heading = forward | backward

pub type Pipe {
  pub readonly volume: Liters,
  // These begin at the end that oil leaves by, when it moves with `heading`.
  pub readonly parcels: List<Parcel>,
  heading: Heading,
}
  // **Full.**
  claim liters_in(@parcels) == @volume

// Makes a pipe of exactly the volume that `contents` fills, which are listed from its first end.
pub fn Pipe.new(volume: Liters, take contents: List<Parcel>) -> Pipe {
  proved require liters_in(contents) == volume
  claim result.volume == volume and result.parcels == contents

  Pipe { volume, parcels: contents, heading: :backward }
}

pub spec fn Pipe.amount(self, grade: Int) -> Int { amount_in(@parcels, grade) }

// Returns the parcels from the pipe's first end to its second.
pub fn Pipe.contents(self) -> List<Parcel> {
  claim liters_in(result) == @volume
    and every grade: Int { amount_in(result, grade) == @amount(grade) }

  match @heading {
    :forward => @parcels.reversed()
    :backward => @parcels
  }
}

// Pushes `liters` of oil in, and returns the oil that it pushes out.
pub fn Pipe.push(edit self, heading: Heading, incoming: [Parcel], liters: Liters) -> List<Parcel> {
  proved require liters_in(incoming) == liters
  claim @volume == old @volume and liters_in(result) == liters
  claim every grade: Int {
    @amount(grade) + amount_in(result, grade)
      == (old self).amount(grade) + amount_in(incoming, grade)
  }

  if heading != @heading {
    @parcels.reverse()
    @heading = heading
  }

  batch.append(edit @parcels, incoming)
  batch.cut(edit @parcels, liters)
}
