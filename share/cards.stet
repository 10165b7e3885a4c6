// What the learner's and the elder's cards show of a change. `late` says where its words go, as it
// does in a Placed.
import ./changes { Change }
import ./placing { Placed }

// What has become of a change. One that's `disputed` or `unmarked` waits for an elder.
pub type Standing = agreed | chosen | disputed | unmarked | overruled | withdrawn

// He may rely on it.
pub fn Standing.stands(self) -> Bool { self is :agreed | :chosen }

// One of the learner's cards. He's only told whether `relatives_differed` if it's chosen or
// disputed.
pub data Correction {
  change: Change,
  late: Size,
  votes: Size,
  standing: Standing,
  relatives_differed: Bool,
}

pub fn Correction.placed(self) -> Placed { Placed { change: @change, late: @late } }

// One of the changes that an elder chooses between.
pub data Offer { change: Change, late: Size, votes: Size }

pub fn Offer.placed(self) -> Placed { Placed { change: @change, late: @late } }
