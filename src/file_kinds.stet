// The kinds of file that count as evidence.
import json
import sql

pub table Kind | media_type: Str {
  jpeg         | "image/jpeg"
  png          | "image/png"
  pdf          | "application/pdf"
}

Kind is json.Json
pub Kind is sql.Row

// This goes by the first bytes, since a client can claim any content type.
pub fn kind_of(file: [u8]) -> Kind? {
  match file {
    [0xff, 0xd8, 0xff, ..] => :jpeg
    [0x89, 'P', 'N', 'G', '\r', '\n', 0x1a, '\n', ..] => :png
    ['%', 'P', 'D', 'F', '-', ..] => :pdf
    else => none
  }
}
