// How the storage tests write and read a summary, a column or a record that holds one.

import bytes { Anywhere, Bytes }
import codec
import json { Json }

pub type Format = as_json | as_bytes

pub fn Format.write<S: Json + Bytes<Anywhere>>(self, value: S) -> List<u8> {
  match self {
    :as_json => json.encode(value).into_bytes()
    :as_bytes => bytes.encode(value)
  }
}

pub fn Format.read<S: Owned + Json + Bytes<Anywhere>>(self, stored: [u8]) -> S? {
  match self {
    :as_json => json.try_decode<S>(try stored.utf8())
    :as_bytes => bytes.try_decode<S>(stored)
  }
}

// Spaces are skipped.
pub fn from_hex(hex: Str) -> List<u8> { codec.from_hex(hex.replace(" ", "")) else panic("not hex") }
