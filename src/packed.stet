// A value that's kept as its bytes.
//
// When memory is full, the store refuses a change that takes much more of it. It packs some tables'
// small rows, so just moving a record to another table can take several times the room. Its bytes
// take about the same room anywhere.
import bytes { Bytes }

pub type Packed = List<u8>

pub fn pack<T: Bytes<bytes.Anywhere>>(value: T) -> Packed {
  copy bytes.encode(value)[..]  // The copy has no spare capacity.
}

pub fn unpack<T: Bytes<bytes.Anywhere>>(packed: [u8]) -> T {
  bytes.try_decode<T>(packed) else panic("it was packed from this type")
}
