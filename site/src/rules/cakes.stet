// Cakes are numbered in the order that they're loaded, so any group of them is a run of numbers.
must only panic explicitly

pub const cake_grams = 60
pub const bean_grams = 1

pub type Number = Int where 0 <= it <= 100_000

// The cakes from `from` up to `to`, which isn't one of them. A group is never empty.
pub data Group { from: Number, to: Number } where from < to

pub fn Group.size(self) -> Int {
  claim result >= 1 and @from + result == @to

  @to - @from
}

pub fn Group.has(self, cake: Int) -> Bool { @from <= cake < @to }

pub fn Group.contains(self, other: Group) -> Bool { @from <= other.from and other.to <= @to }

pub fn Group.is_apart_from(self, other: Group) -> Bool { @to <= other.from or other.to <= @from }

// If there's an odd cake, it goes in the second half.
pub fn Group.halves(self) -> (Group, Group) {
  require @size() >= 2
  claim result.0.from == @from and result.0.to == result.1.from and result.1.to == @to
  claim 0 <= result.1.size() - result.0.size() <= 1

  middle = @from + @size() / 2
  (Group { from: @from, to: middle }, Group { from: middle, to: @to })
}

// How many beans it takes to bring this group up to that weight.
pub fn Group.beans_at(self, grams: Size) -> Int { (grams - @size() * cake_grams) / bean_grams }

// A hiding says, for each cake, whether it has a bean.
pub spec fn beans_among(hiding: [Bool], group: Group) -> Int {
  hiding[group.from..group.to].count(has_bean => has_bean)
}

pub spec fn weight_of(hiding: [Bool], group: Group) -> Int {
  group.size() * cake_grams + beans_among(hiding, group) * bean_grams
}

expect Group { from: 10, to: 15 }.halves()
  == (Group { from: 10, to: 12 }, Group { from: 12, to: 15 })

expect Group { from: 10, to: 15 }.beans_at(302) == 2
