// The five coins, and the purses and tills that hold them.

// A coin's worth is in marks. Marks are only for keeping score, and nobody holds any.
pub table Coin | title: Str | letter: Char | worth: Int {
  ant          | "Ant"      | 'a'          | 3
  bee          | "Bee"      | 'b'          | 4
  cod          | "Cod"      | 'c'          | 5
  doe          | "Doe"      | 'd'          | 6
  elk          | "Elk"      | 'e'          | 7
}

// A purse holds one kind of coin, and is always exchanged whole.
pub data Purse { count: Size, coin: Coin }

pub fn Purse.new(count: Size, coin: Coin) -> Purse { Purse { count, coin } }

pub fn Purse.worth(self) -> Int { @count * @coin.worth }

pub type Till { counts: [Size; 5] }

pub fn Till.new(of_each: Size) -> Till { Till { counts: [of_each; 5] } }

pub fn Till.count(self, coin: Coin) -> Size { @counts[Int(coin)] }

pub fn Till.add(edit self, purse: Purse) { @counts[Int(purse.coin)] += purse.count }

pub fn Till.remove(edit self, purse: Purse) {
  proved require purse.count <= @count(purse.coin)

  @counts[Int(purse.coin)] -= purse.count
}

pub fn Till.worth(self) -> Int {
  claim result
    == 3 * @count(:ant) + 4 * @count(:bee) + 5 * @count(:cod) + 6 * @count(:doe) + 7 * @count(:elk)

  Coin.all.sum(coin => @count(coin) * coin.worth)
}

test "a till is worth the sum of its coins" {
  var till = Till.new(2)
  till.add(Purse(3, :elk))
  till.remove(Purse(2, :ant))
  expect till.count(:elk) == 5 and till.count(:ant) == 0
  expect till.worth() == 65
}
