part of salvaging

// Finds the bands in damaged data.
//
// A picture's dots can be chosen to spell out a false band that passes every check. Stuffing keeps
// signatures out of a body, so it has to borrow them, from real headers or from damage.

// A band whose bytes pass their checksums, and where it starts in the data.
type Survivor { header: Header, body: [u8], at: Size }

spec fn Survivor.is_in(self, packed: [u8]) -> Bool {
  0 <= @at <= packed.size - 48 - @header.body_size
    and @header.is_start_of(packed[@at..])
    and @body == banded_format.body_in(packed[@at..])
}

fn Survivor.end(self) -> Int { @at + banded_layout.header_size + @body.size }

// Returns whether what comes right after it starts as a band of the same picture would.
fn Survivor.is_followed_in(self, packed: [u8]) -> Bool {
  proved require @is_in(packed)

  packed[@end()..].starts_with(packed[@at..@at + banded_layout.shared_size])
}

// The first header that's intact, and the survivors in the order that they come.
type Finds { first_header: Header? = none, survivors: List<Survivor> = [] }

// The picture's size is the first survivor's, or if there's none, the first intact header's.
fn Finds.sizing_edge(self) -> Edge? { @survivors.first()?.header.top else @first_header?.top }

// Steps from each band to the next, and never looks for one inside another, where dots could spell
// it out. It always gets past one changed byte. It returns none for other damage that could have
// put a real band where it doesn't look.
fn walk(packed: [u8]) -> Finds? {
  claim terminates
  claim if result is some(finds) {
    every survivor in finds.survivors { survivor.is_in(packed) }
  }

  claim every mishap: Mishap {
    if mishap.led_to(packed) { result is some(finds) and finds.are_all(mishap, packed) }
  }

  // `y` is the row that the next band starts at, unless the last header was damaged.
  var finds = Finds {}, at: Size = 0, y: Side? = 0, has_passed_damage = false
  while at < packed.size {
    invariant every mishap: Mishap {
      if mishap.led_to(packed) { finds.are_above(at, y, has_passed_damage, mishap, packed) }
    }

    decreases packed.size - at

    header = banded_layout.read_header(packed[at..]) catch _ {
      proof a_header_is_passed(finds, at, y, has_passed_damage, packed)
      if has_passed_damage { return none }  // This is a second damaged place.

      // A header that's cut short, or out of place, doesn't show where the next band starts.
      at += size_with_changed_header(packed[at..]) else return none
      (y, has_passed_damage) = (none, true)
      continue
    }

    spec before = finds
    spec had_passed = has_passed_damage
    proof a_band_is_passed(finds, at, y, has_passed_damage, header, packed)

    // A band is missing, repeated or out of order.
    if y is not none and y != header.top.y { return none }
    if finds.first_header is none { finds.first_header = header }

    // The data has been cut short, or has lost bytes.
    body = header.body_in(packed[at..]) else return none
    if header.matches(body) {
      finds.survivors.push(Survivor { header, body, at })
    } else {
      if has_passed_damage { return none }         // This is a second damaged place.
      if has_two_signatures(body) { return none }  // Another band has ended up inside this one.
      has_passed_damage = true
    }

    proof a_step_is_taken(before, finds, Survivor { header, body, at }, y, had_passed, packed)
    (at, y) = (at + banded_layout.header_size + body.size, header.bottom.y)
  }

  // The bands stop above the bottom, so the rest may be hidden in what was passed.
  if y is not none and y != finds.first_header?.top.height { return none }
  finds
}

// Returns how many bytes a band takes if one byte of its header has changed, or none if the
// header's signatures show more damage than that. The body has no signature, so the next starts a
// band.
fn size_with_changed_header(bytes: [u8]) -> Size? {
  header = try bytes.slice(0, banded_layout.header_size)
  if changes_in(header.first_items(4)) + changes_in(header.last_items(4)) > 1 { return none }
  rest = bytes[banded_layout.header_size..]
  banded_layout.header_size + (rest.find_bytes(banded_layout.signature) else rest.size)
}

fn changes_in(signature: [u8]) -> Size {
  require signature.size == banded_layout.signature.size

  var count = 0
  for at, byte in banded_layout.signature.bytes {
    if signature[at] != byte { count += 1 }
  }

  count
}

// A changed byte can only make one. A band that has been written over this body brings two.
fn has_two_signatures(body: [u8]) -> Bool {
  at = body.find_bytes(banded_layout.signature) else return false
  body[at + banded_layout.signature.size..].contains(banded_layout.signature)
}

// Looks for bands at every signature in the data.
fn search(packed: [u8]) -> Finds {
  claim terminates
  claim every survivor in result.survivors { survivor.is_in(packed) }

  var finds = Finds {}, at: Size = 0
  while packed[at..].find_bytes(banded_layout.signature) is some(offset) {
    decreases packed.size - at

    // The search goes on from here, and not from the band's end. A band that has lost its last byte
    // can be made whole by the first byte of the next.
    start = at + offset
    at = start + banded_layout.signature.size

    header = banded_layout.read_header(packed[start..]) catch _ { continue }
    if finds.first_header is none { finds.first_header = header }

    // No real body is that short, or has a signature in it. Looking for one first keeps the search
    // linear, even if a long band's header has been repeated thousands of times.
    body = header.body_in(packed[start..]) else continue
    if body.size < window_size or body.contains(banded_layout.signature) { continue }
    if not header.matches(body) { continue }

    // If this signature is inside the last survivor, one of the two was spelled out by dots. A
    // false band ends inside a real header, and a real band that it overlaps ends where that one
    // starts.
    if finds.survivors.last() is some(earlier) and at <= earlier.end() {
      if earlier.is_followed_in(packed) { continue }
      _ = finds.survivors.pop()
    }

    finds.survivors.push(Survivor { header, body, at: start })
  }

  finds
}
