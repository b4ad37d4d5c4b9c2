// The small maps and the key types that several files of tests use.
import twoway { TwoWayMap }

pub type Codes = TwoWayMap<Text, Int>

pub fn two_codes() -> Codes { Codes.of_pairs([("ann", 1), ("bob", 2)]) }

pub fn three_codes() -> Codes { Codes.of_pairs([("ann", 1), ("bob", 2), ("cy", 3)]) }

pub data Seat { row: Char, number: u8 }
pub type Guest = named(Text) | party(List<Text>)
