// The places on a sheet that hold words, and the keys by which a script names them.
import ./course { Course, Round }
import ./eddy { Coil, Side }
import ./plot { Ink }

// In each eddy, the shop that boasted takes it back, and its rival heckles. `last_resort` is what
// the seed says, with a number, when it has no phrase left.
pub table Remark | side: Side | is_by_boaster: Bool | last_resort: Str {
  excuse         | :outer     | true                | "SEE NOTE"
  heckle         | :inner     | false               | "FIB NO."
}

// One of the two arms of a round's eddy.
pub data Arm { round: Round, remark: Remark }

pub fn Arm.ink(self) -> Ink {
  if @remark.is_by_boaster { @round.ink } else { @round.ink.rival() }
}

pub fn Arm.coil(self, river: Course) -> Coil { river.lobes[Int(@round)].eddy().coil(@remark.side) }

fn arms_of(round: Round) -> List<Arm> { Remark.all.map(remark => Arm { round, remark }) }

// In order downstream, with each eddy's excuse before its heckle.
pub const arms: List<Arm> = Round.all.flat_map(round => arms_of(round))

// Every arm is in that list, in its turn.
claim arms.size == 12 and every arm: Arm {
  arms[2 * Int(arm.round) + (if arm.remark == :excuse { 0 } else { 1 })] == arm
}

// The boasts are counted downstream from 0. Those after the last round are the cries.
pub type Place = boast(Int) | arm(Arm) | address(Ink)

pub fn Place.is_cry(self) -> Bool { self is :boast(index) and index >= Round.all.size }

pub fn Place.key(self) -> Text {
  match self {
    :boast(index) => "boast {index + 1}"
    :arm(arm) => "{arm.remark.name} {Int(arm.round) + 1}"
    :address(ink) => "{ink.name} address"
  }
}

// In the order that --words prints them.
pub const places: List<Place> = Round.all.flat_map(round => {
  [Place.boast(Int(round))] + arms_of(round).map(arm => Place.arm(arm))
})
  + [Place.boast(6), Place.boast(7)]
  + Ink.all.map(ink => Place.address(ink))
