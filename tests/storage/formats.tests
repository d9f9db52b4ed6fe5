// How the storage tests write and read a summary, a column or a record that holds one.

import bytes { Anywhere, Bytes }
import codec
import json { Json }

pub type Format = as_json | as_bytes

pub fn Format.write<S: Json + Bytes<Anywhere>>(self, value: S) -> List<u8> {
  match self {
    :as_json => json.encode(value).into_bytes()
    :as_bytes => bytes.encode(value)
  }
}

pub fn Format.read<S: Owned + Json + Bytes<Anywhere>>(self, stored: [u8]) -> S? {
  match self {
    :as_json => json.try_decode<S>(try stored.utf8())
    :as_bytes => bytes.try_decode<S>(stored)
  }
}

pub fn Format.round_trip<S: Owned + Json + Bytes<Anywhere>>(self, value: S) -> S {
  @read<S>(@write(value)) else panic("what was written was refused")
}

pub fn check_reads_back<S: Equal + Owned + Json + Bytes<Anywhere>>(value: S) {
  for format in Format.all { expect format.round_trip(value) == value }

  // This is a reader of its own, which says why it refuses.
  expect json.decode<S>(json.encode(value)) == value
}

// Spaces are skipped.
pub fn from_hex(hex: Str) -> List<u8> { codec.from_hex(hex.replace(" ", "")) else panic("not hex") }
