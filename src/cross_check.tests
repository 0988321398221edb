import ./samples

fn hand_samples() -> List<Sample> { samples.generate(hand_layout()) }

// The hand-made layout in reverse order, with its first reading retired.
fn without_mode() -> Layout {
  hand = hand_layout()
  Layout.checked(hand.frame_bits, hand.cycle, hand.slots[1..].reversed(), [hand.slots[0]])
}

type Misreading = wrong_turn | wrong_value | lost_field | extra_field | lost_frames

// Spoils the frame at this position. A wrong value goes in `good_field`, which mustn't be flagged
// yet.
fn misread(edit decoded: List<Decoded>, at: Size, good_field: Size, how: Misreading) {
  match how {
    :wrong_turn => decoded[at].turn += 1
    :wrong_value => decoded[at].fields[good_field].value = :out_of_range
    :lost_field => _ = decoded[at].fields.pop()
    :extra_field => decoded[at].fields.push(Field { row: 0, value: :good(0) })
    :lost_frames => decoded.truncate(at)
  }
}

test "the encoders agree at the ends of every range" { compare_encoders(hand_samples()) }

test "the encoders agree on any frame" (frame_number: Size, steps: [u32; 17], wild: [Int?; 17]) {
  layout = hand_layout()
  sample = List.filled_by(17, i => {
    reading = layout.slots[i].reading
    wild[i] else (reading.low + Int(steps[i]) % (reading.high - reading.low + 1))
  })

  expect frames.encode(layout, frame_number, sample) == Legacy.encode(frame_number, sample)
}

test "the old decoder reads every width at every place in a byte, with every size of counter" {
  cycle = each(1, 2, 3, 7, 9, 32, 33, 65, 256)
  for width in 1..=32 {
    for offset in 8..16 {
      reading = Reading { name: "a", width, interval: cycle, low: -7, high: (1 << width) - 9 }
      slot = Slot { reading, offset, period: cycle, phase: cycle - 1 }
      layout = Layout.checked(slot.end(), cycle, [slot])
      expect verified_frames(layout, samples.generate(layout)).size == 6 * cycle
    }
  }
}

test "the old decoder reads codes that count from below the range" {
  coded_from = each(Int.min_value(), -7, Int.max_value() - 14)
  reading = Reading { name: "a", width: 4, interval: 1, low: coded_from + 5, high: coded_from + 14 }
  layout = Layout.checked(4, 1, [Slot { reading, offset: 0, period: 1, phase: 0, coded_from }])
  expect verified_frames(layout, samples.generate(layout))[0] == [0x50]
}

test "different bytes are noticed" {
  Legacy.encode.answer_next([0, 0, 0, 0, 0, 0, 0, 0])
  expect compare_encoders(hand_samples()) fails Mismatch.other_bytes(0)
}

test "one different bit is noticed in any frame" {
  values = hand_samples()
  at = each(0..48)
  var old_frames = frames.encode_all(hand_layout(), values)
  old_frames[at][at % 8] ^= 1
  for frame in old_frames[..at + 1] { Legacy.encode.answer_next(frame) }
  expect compare_encoders(values) fails Mismatch.other_bytes(at)
}

test "a decoder that changes a value, or drops a frame, is noticed" {
  layout = hand_layout()
  var decoded = Legacy.decode(c_table(layout), frames.encode_all(layout, hand_samples()))
  if each(true, false) { decoded[5].fields[1].value = :good(0) } else { decoded.truncate(5) }
  Legacy.decode.answer_next(decoded)
  expect verified_frames(layout, hand_samples()) fails Mismatch.misread(5)
}

test "any misreading is noticed in any frame, which is named by its number" {
  layout = hand_layout()
  at = each(0, 6, 255, 299)
  values = List.filled(300, layout.slots.map(slot => slot.reading.low))
  var decoded = Legacy.decode(c_table(layout), frames.encode_all(layout, values, 1001))
  misread(edit decoded, at, 0, each(Misreading.all))
  Legacy.decode.answer_next(decoded)
  expect verified_frames(layout, values, 1001) fails Mismatch.misread(1001 + at)
}

test "an earlier station has to show a dropped reading as flagged, and zeros won't do" {
  revised = without_mode()
  values = samples.generate(revised)
  check_earlier_station(hand_layout(), revised, values, frames.encode_all(revised, values))

  forgetful = Layout.checked(revised.frame_bits, revised.cycle, revised.slots)
  sent = frames.encode_all(forgetful, values)
  expect check_earlier_station(
    hand_layout(),
    forgetful,
    values,
    sent,
  ) fails :misread_by_earlier_station(0)
}

test "an earlier station has to show a narrowed reading as it was sent, and shifted codes won't do" {
  hand = hand_layout()
  var slots = hand.slots
  slots[0].reading.low += 1
  shifted = Layout.checked(hand.frame_bits, hand.cycle, slots)
  values = samples.generate(shifted)
  sent = frames.encode_all(shifted, values)
  expect check_earlier_station(hand, shifted, values, sent) fails :misread_by_earlier_station(0)

  slots[0].coded_from = hand.slots[0].reading.low
  narrowed = Layout.checked(hand.frame_bits, hand.cycle, slots)
  check_earlier_station(hand, narrowed, values, frames.encode_all(narrowed, values))
}

test "any misreading by an earlier station is noticed in any frame" {
  base = hand_layout()
  revised = without_mode()
  at = each(0, 6, 47)
  values = List.filled(48, revised.slots.map(slot => slot.reading.low))
  sent = frames.encode_all(revised, values)
  var decoded = Legacy.decode(c_table(base), sent)
  misread(edit decoded, at, 1, each(Misreading.all))
  Legacy.decode.answer_next(decoded)
  expect check_earlier_station(base, revised, values, sent) fails :misread_by_earlier_station(at)
}
