import codec
import system { FakeDisk }

with Fs, Disk, FileInfo, FileControl = FakeDisk.new()

fn home() -> io.Folder { io.Folder.open_or_create("home") }

fn load_from(contents: [u8]) -> Ledger? {
  home().save("ledger", contents, durable: false)
  load(home())
}

fn saved_form(records: Ledger) -> List<u8> {
  save(home(), records)
  home().read("ledger")
}

// The janitor wrote this before it had checksums, with h held and k kept for 14d.
const earlier_hex = """
  843114bf345cce7af41ee82e73367c6406856b13402c904c408a85921b00e9a4351a40420f1b00a493d61a40420f1c00
  d875070540a20b920c7712582edf30d85d085e057c53a220d774d7c1da1a80b92ac00fa0843603ed5f2c7b3afee06082
  050756451a3340981f87aa78fe3385f818e041681a3340981e827145367c64068793174a2bba3cfaafb5b5f7fe6bff00
  0000401900101f2b34285162f43b8a83aa0aed5f2c7b606082050756451a3340981f87aa78fe3385f81882df302afa41
  68c0516a1a00350cc04344c0601f1a80b92ac05a40843603ed5f2c7b3afe84b416b36c4b7ed8c61ea15c45367c640682
  050756451a3640981f87aa78fe3385f8181b1bea2c151d0040c7a119016082050756451a3640981f87aa78fe3385f818
  1d80869ca11901416b1a3640981eaa7145367c64068793174a2bba3cfaafb5b5f7fe6bff00001fe2aa17578184a06a40
  1900101f1ffed5fdcef4cf1683aa0aed5f2c7ba102337ab1c984b416b36c4b7ed8c61ea15c45367c640682050756451a
  3640981f87aa78fe3385f8181b1bea2c151d0040c7a1190158522e6a616e69746f722d6b6565702e3137393933333435
  30393530313630312e313230393630303030303030302e3335353236353035312e393937373931302e31373939333334
  3530393439333636303239356082050756451a3640981f87aa78fe3385f81882df302afa416bc077651a80b92ac04344
  c038af
  """

// It wrote this one with a checksum, after a folder m that was kept for 2d had been moved into k.
const checksummed_hex = """
  6a616e69746f72206c65646765720a843114bf345cce7af41e585091667d6406856b13402c904c408a85921b00e9a435
  1a40420f1b00a493d61a40420f1c00d875070540a20b920c7712582edf30d85d085e057c53a220d774d7c1da1a80b92a
  c00fa0843603ed5f2c7b3afee06082050756451ae840981fddb7fbf3d789f818e041681ae840981e159763667d640688
  93174a2bba3cfaafb5b5abedf7fe6bff00000040190010011f52e921eb409f407d83aa0aed5f2c7b606082050756451a
  e840981fddb7fbf3d789f81882df302afa4168c0516a1a00350cc04344c0601f1a80b92ac05a40843603ed5f2c7b3afe
  84b416b36c4b7ed8c61e7a5f63667d640682050756451ae940981fddb7fbf3d789f8181b2f244c521d0040c7a1190161
  84b416b36c4b7ed8c61eb87163667d640682050756451aea40981fddb7fbf3d789f8181be0aabf4a1c00c0ae3b288205
  0756451ae940981fddb7fbf3d789f8181d80869ca11901416b1ae940981e679763667d64068893174a2bba3cfaafb5b5
  abedf7fe6bff00001f024f94f3459b703c40190020041f35921104d9da210883aa0aed5f2c7ba102337ab1c984b416b3
  6c4b7ed8c61e7a5f63667d640682050756451ae940981fddb7fbf3d789f8181b2f244c521d0040c7a1190158532e6a61
  6e69746f722d6b6565702e313739393333393631313734323037342e313230393630303030303030302e313338303732
  313731312e393937383038392e31373939333339363131373338383437313937a202337ab1c984b416b36c4b7ed8c61e
  b87163667d640682050756451aea40981fddb7fbf3d789f8181be0aabf4a1c00c0ae3b2858546d2f2e6a616e69746f72
  2d6b6565702e313739393333393631313734363734342e3137323830303030303030302e313235343037353130342e39
  3937383039302e3137393933333936313137333838343731393784b416b36c4b7ed8c61eb87163667d64068205075645
  1aea40981fddb7fbf3d789f8181be0aabf4a1c00c0ae3b2858546d2f2e6a616e69746f722d6b6565702e313739393333
  393631313734363734342e3137323830303030303030302e313235343037353130342e393937383039302e3137393933
  333936313137333838343731393782050756451ae940981fddb7fbf3d789f81882df302afa416bc077651a80b92ac043
  44c038af2f8d295dbf17aecd
  """

fn from_hex(lines: Str) -> List<u8> {
  codec.from_hex(lines.replace("\n", "")) else panic("it's hex")
}

fn earlier_form() -> List<u8> { from_hex(earlier_hex) }

fn with_bit_changed(sound: [u8], bit: Size) -> List<u8> {
  var damaged = copy sound
  damaged[bit / 8] ^= u8(1) << (bit % 8)
  damaged
}

fn sample() -> Ledger { load_from(earlier_form()) else panic("it's there") }

test "a ledger from before checksums opens, with its clocks and keeps" {
  expect sample().jobs.map(job => (job.name, job.stage.name, job.idle, job.keeping.left))
    == [("h", "held", 2.8s, none), ("k", "active", 2.8s, 14 * 24h - 2.8s)]
}

test "a checksummed ledger opens, and is saved again as its own version could read it" {
  records = load_from(from_hex(checksummed_hex)) else panic("it's there")
  expect records.jobs.map(job => (job.name, job.stage.name, job.keeping.left))
    == [("h", "held", none), ("k", "active", 14 * 24h - 2.8s)]
  expect saved_form(records) == from_hex(checksummed_hex)
}

test "no change of one bit in a ledger from before checksums ends its keep unnoticed" {
  set_time_limit(120s)
  sound = earlier_form()
  for bit in 0..sound.size * 8 {
    records = load_from(with_bit_changed(sound, bit)) catch Damaged(_) { continue }
    expect records?.jobs.last()?.keeping.left is some(left) and left > 24h
  }
}

test "any change of one bit is noticed, and so is any cut" {
  set_time_limit(120s)
  sound = saved_form(sample())
  for at in 0..sound.size { expect load_from(sound[..at]) fails Damaged(_) }
  for bit in 0..sound.size * 8 {
    expect load_from(with_bit_changed(sound, bit)) fails Damaged(_)
  }
}

test "whatever bytes are replaced, added or lost, a ledger is refused unless it's the same" (
  start: u16,
  lost: u8,
  added: List<u8>,
  job_count: u8,
) {
  records = Ledger { ..sample(), jobs: copy sample().jobs.first_items(job_count % 3) }
  sound = saved_form(records)
  at = Int(start) % (sound.size + 1)
  changed = concat([sound[..at], added, sound[min(at + lost, sound.size)..]])
  if changed == sound {
    expect load_from(changed) == records
  } else {
    expect load_from(changed) fails Damaged(_)
  }
}
