// The two ways that packed data can be refused, in either form.

import ./picture { Side, row_size }

// Why packed data was refused. Damage among the coded dots can show as any of the last three,
// since it also hides where they end.
pub type Damaged = bad_signature | truncated | bad_checksum | trailing_bytes

pub Damaged is Shown {
  fn text(self) -> Text {
    match self {
      :bad_signature => "the data is damaged, or isn't a packed woodcut"
      :truncated => "the packed woodcut is damaged: it ends too soon"
      :bad_checksum => "the packed woodcut is damaged: it fails its checksum"
      :trailing_bytes => "the packed woodcut is damaged: there's more data after its end"
    }
  }
}

// The picture's rows would take more than `max_bytes`, with each counted as at least one byte.
pub data TooLarge { width: Side, height: Side, max_bytes: Size }

pub TooLarge is Shown {
  fn text(self) -> Text {
    "a picture of {@width} by {@height} dots takes more than max_bytes, which is {@max_bytes}"
  }
}

pub fn check_limit(width: Side, height: Side, max_bytes: Size) fails TooLarge {
  if max(row_size(width), 1) * height > max_bytes { fail TooLarge { width, height, max_bytes } }
}
