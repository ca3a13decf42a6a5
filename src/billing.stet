// A certificate's sums of money, which carry on from those of the certificate before it.
import json { Json }
import ./units { Francs }

pub type Percent = Decimal(2)
pub type Retention = Percent where 0 <= it <= 100

pub data Figures {
  amount: Francs,
  total: Francs,         // of this amount and all the earlier ones
  retention: Retention,  // the share of the total that's kept back as security
  retained: Francs,
  due: Francs,
}

pub Figures is Json

// What a tunnel's first certificate carries on from.
pub const nothing_yet = Figures { amount: 0, total: 0, retention: 0, retained: 0, due: 0 }

pub fn Figures.followed_by(self, amount: Francs, new_retention: Retention?) -> Figures {
  claim result.amount == amount and result.follows(self)
  claim result.retention == (new_retention else @retention)

  // It's rounded half up, and 5,000 is half a centime here.
  claim if result.total >= 0 {
    -5000 < 10_000 * result.retained.units - result.retention.units * result.total.units <= 5000
  }

  // Never more is kept back than was earned.
  claim if result.total >= 0 { 0 <= result.retained <= result.total }

  total = @total + amount
  retention: Retention = new_retention else @retention
  retained = total.mul_div(retention.units, 10_000, :half_up) else panic("it's at most the total")
  earlier_dues = @total - @retained
  Figures { amount, total, retention, retained, due: total - retained - earlier_dues }
}

// Whether the amount is added to the total, and each centime of it is either due or kept back.
pub fn Figures.follows(self, previous: Figures) -> Bool {
  i128(@total.units) - previous.total.units == @amount.units
    and i128(@due.units) + @retained.units - previous.retained.units == @amount.units
}
