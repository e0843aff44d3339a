// What the tests put on the air. Unless a test says otherwise, a warning is revision 1 of an
// emergency for the home district, about a fire near Dargo, and has two pieces.

import warncast { Area, District, Number, Urgency }
import ../../station { Label, Message }
import ./signal { flip_bits }

pub const home = Area { region: 305, district: 3 }
pub const dargo = "Fire near Dargo. Leave."

// A text of six pieces.
pub const bushfire = "Bushfire near Dargo is moving east. Leave now by the Bairnsdale road."

// With these bits wrong, a block is two bits from another that passes the check. A second piece is
// then repaired wrongly, and the warning reads as `garbled`.
pub const misleading: List<Int> = [65, 68, 108, 114, 135]
pub const garbled = "Fire near Da:go. DEawd."

pub fn label(number: Number, revision: u16 = 1) -> Label {
  Label { region: home.region, number, revision }
}

pub fn warning(
  number: Number,
  urgency: Urgency = :emergency,
  text: Str = dargo,
  revision: u16 = 1,
  districts: [District] = [home.district],
) -> Message {
  Message { label: label(number, revision), districts, urgency, text }
}

// Returns one of a message's blocks, with these bits wrong.
pub fn piece(message: Message, index: Int, wrong: [Int] = []) -> List<u8> {
  var bytes = copy station.encode(message)[24 * index..][..24]
  flip_bits(edit bytes, wrong)
  bytes
}

pub fn cancellation(cancelled: Label, wrong: [Int] = []) -> List<u8> {
  var bytes = station.encode_cancellation(cancelled)
  flip_bits(edit bytes, wrong)
  bytes
}

pub fn first(number: Number, wrong: [Int] = []) -> List<u8> { piece(warning(number), 0, wrong) }

pub fn second(number: Number, wrong: [Int] = []) -> List<u8> { piece(warning(number), 1, wrong) }

pub fn first_pieces(numbers: [Number]) -> List<u8> { numbers.flat_map(number => first(number)) }

pub fn whole(numbers: [Number], urgency: Urgency = :emergency) -> List<u8> {
  numbers.flat_map(number => station.encode(warning(number, urgency)))
}

// Returns intact blocks for another region.
pub fn fillers(count: Size) -> List<u8> {
  cancellation(Label { region: 306, number: 0, revision: 0 }).repeat(count)
}
