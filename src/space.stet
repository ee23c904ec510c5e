// How much free space the operator wants, and how much is missing.
import settings

type Percent = Int where 0 <= it <= 100
type ByteCount = Int where it >= 0

pub type MinFree = percent(Percent) | bytes(ByteCount)

pub MinFree is Shown, FromText {
  misfit = "must be a size or a percentage, such as 50G or 10%"

  fn text(self) -> Text {
    match self {
      :percent(share) => "{share}%"
      :bytes(count) => "{count}"
    }
  }

  fn read(text: Str) -> MinFree? {
    if text.strip_suffix("%") is some(digits) {
      return :percent(try Percent.of(try digits.to_int()))
    }

    :bytes(try settings.SizeBase.binary.parse_size(text))
  }
}

pub data Space { total: ByteCount, available: ByteCount }

pub fn Space.with_freed(self, bytes: Int) -> Space {
  Space { total: @total, available: @available + bytes }
}

pub fn MinFree.shortfall(self, space: Space) -> Int {
  claim result >= 0
  claim if self is :bytes(count) and space.total > 0 { result == max(count - space.available, 0) }
  claim if self is :percent(share) {
    result == max(space.total * share / 100 - space.available, 0)
  }

  // Some file systems don't tell their size, and that's no reason to delete anything.
  if space.total == 0 { return 0 }
  wanted = match self {
    :percent(share) => space.total / 100 * share + space.total % 100 * share / 100
    :bytes(count) => count
  }

  max(wanted - space.available, 0)
}

test "a size or a percentage is read" {
  expect MinFree.read("10%") == :percent(10) and MinFree.read("0") == :bytes(0)
  expect MinFree.read("1.5G") == :bytes(3 << 29)
  expect MinFree.read(each("101%", "-1", "lots", "")) is none
}

expect MinFree.percent(10).shortfall(Space { total: 1050, available: 100 }) == 5
expect MinFree.bytes(100).shortfall(Space { total: 1000, available: 100 }) == 0
expect MinFree.bytes(100).shortfall(Space { total: 0, available: 0 }) == 0
