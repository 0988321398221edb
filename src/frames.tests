import ./readings { Reading }

// Two counter bits, then `fast` in every frame, and `slow` in the middle one of three.
fn small_layout() -> Layout {
  fast = Reading { name: "fast", width: 9, interval: 1, low: -100, high: 300 }
  slow = Reading { name: "slow", width: 3, interval: 3, low: 0, high: 6 }
  Layout.checked(14, 3, [
    Slot { reading: fast, offset: 2, period: 1, phase: 0 },
    Slot { reading: slow, offset: 11, period: 3, phase: 1 },
  ])
}

test "a frame has its turn, what's due from its own sample, and zeros elsewhere" {
  expect encode_all(small_layout(), [[157, 6], [-100, 5], [-99, 6], [-100, 6]]) == [
    [0b00_100000, 0b001_000_00],
    [0b01_000000, 0b000_101_00],
    [0b10_000000, 0b001_000_00],
    [0b00_000000, 0b000_000_00],
  ]
}

test "a run can start at any frame, and its turn follows from the whole number" {
  first_frame = each(1, 256, 65_536, 1 << 32, 1 << 40)  // Each is 1 more than a multiple of 3.
  expect encode_all(small_layout(), [[-100, 5], [-99, 6], [157, 6]], first_frame)
    == [[0b01_000000, 0b000_101_00], [0b10_000000, 0b001_000_00], [0b00_100000, 0b001_000_00]]
}

test "a flagged value leaves its neighbors alone" {
  wild = each(-101, 301, 412, Int.min_value(), Int.max_value())
  expect encode(small_layout(), 1, [wild, 0]) == [0b01_111111, 0b111_000_00]
}

test "the widest field can straddle five bytes, in a cycle that needs no counter" {
  reading = Reading { name: "a", width: 32, interval: 1, low: 0, high: 0xffff_fffe }
  layout = Layout.checked(36, 1, [Slot { reading, offset: 4, period: 1, phase: 0 }])
  expect encode(layout, 7, [0xdead_beef]) == [0x0d, 0xea, 0xdb, 0xee, 0xf0]
}

test "a retired place is all ones in its own turns, and takes no sample" {
  [fast, slow] = small_layout().slots else panic("it has two slots")
  expect encode_all(Layout.checked(16, 3, [fast], [slow]), [[157], [-100], [-99]])
    == [[0b00_100000, 0b001_000_00], [0b01_000000, 0b000_111_00], [0b10_000000, 0b001_000_00]]
}
