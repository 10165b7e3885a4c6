// What a card shows of one change.
import ./changes { Change }

// What has become of a change. One that's `disputed` or `unmarked` waits for an elder.
pub type Standing = agreed | chosen | disputed | unmarked | overruled | withdrawn

// He may rely on it.
pub fn Standing.stands(self) -> Bool { self is :agreed | :chosen }

// One of the learner's cards. He's only told whether `relatives_differed` if it's chosen or
// disputed.
pub data Correction { change: Change, votes: Size, standing: Standing, relatives_differed: Bool }
