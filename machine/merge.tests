// A store of 1, 2, 4 or 8 bytes, by one of 20 cores, somewhere in 32 bytes.
data Store {
  core: Int where 0 <= it < 20,
  address: Int where 0 <= it < 32,
  width: write.Width,
  value: u64,
}

test "each byte comes from the highest core that wrote it" (stores: List<Store>, loads: Bool) {
  var gangs: List<Gang> = [Gang(0, 16), Gang(16, 4)]
  var memory = List.filled_by(32, i => u8(i)), expected = copy memory
  for store in stores {
    edit buffer = gangs[store.core / 16].buffer
    (lane, address) = (store.core % 16, store.address.round_down(store.width))
    buffer.store(lane, address, store.width, store.value)
    if loads { _ = buffer.load(lane, memory, address, 1) }
  }

  for store in stores.sorted_by(store => store.core) {
    address = store.address.round_down(store.width)
    expected[address..address + store.width].copy_from(store.value.le_bytes()[..store.width])
  }

  var crew = Crew.of(gangs, 20), merger = Merger(), overlaps = List<Overlap>()
  merger.merge(edit crew, edit memory, 0, edit overlaps)
  expect memory == expected
}

test "gangs with the very highest indexes still overlap" {
  var gangs: List<Gang> = [Gang(0, 16), Gang(16, 16)], memory = List.filled(8, u8(0))
  gangs[0].buffer.store(15, 0, 1, 7)
  gangs[1].buffer.store(15, 0, 1, 9)
  var crew = Crew.of(gangs, 32)
  var merger = Merger { most_gangs: each(0..3) }, overlaps = List<Overlap>()
  merger.merge(edit crew, edit memory, 0, edit overlaps)
  expect overlaps == [Overlap { round: 0, address: 0, size: 1, loser: 15, winner: 31 }]
}

test "of words that crowd the merge's table, just those that two cores wrote overlap" {
  part = each(0, 255)
  var gangs: List<Gang> = [Gang(0, 2)], memory = List.filled(1 << 18, u8(0))
  addresses = List
    .filled_by(memory.size / word_size, i => i * word_size)
    .filter(address => first_slot(u64(address), 8) == part)

  shared = addresses.filter(address => address % 3 == 0)
  for address in shared { gangs[0].buffer.store(1, address, 1, 9) }
  for address in addresses { gangs[0].buffer.store(0, address, 2, 0x0707) }
  var crew = Crew.of(gangs, 2), merger = Merger(), overlaps = List<Overlap>()
  merger.merge(edit crew, edit memory, 0, edit overlaps)

  expect merger.contested.size > shared.size + longest_search
  expect overlaps
    == shared.map(address => Overlap { round: 0, address, size: 1, loser: 0, winner: 1 })
  for address in addresses {
    expect memory.load_le64(address) == if shared.has(address) { 0x0709 } else { 0x0707 }
  }
}
