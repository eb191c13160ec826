// How many guests a party has, and who has offered to cook for how many of them.
must only panic explicitly

import server/store
import ../share/servings { Headcount }

// The offers never add up to more than the guests. That's tested whenever a Plan is read from the
// disk, and proved for the code that makes one.
pub type Plan {
  pub readonly guests: Headcount? = none,
  offers: Map<Text, Headcount> = Map(),  // by account
} where offers.values().sum(it => Int(it)) <= (guests else 0)

pub Plan is store.Row

pub fn Plan.new() -> Plan { Plan {} }

pub fn Plan.offer_of(self, account_id: Str) -> Headcount? { @offers.get(account_id) }

// Whether `test` holds for every account that has an offer.
pub fn Plan.all_cooks(self, test: fn(Text) -> Bool) -> Bool {
  @offers.all((account_id, _) => test(account_id))
}

pub fn Plan.offered(self) -> Int { @offers.values().sum(it => Int(it)) }

// How many guests nobody has offered to cook for.
pub fn Plan.left(self) -> Int {
  claim result >= 0 and @offered() + result == (@guests else 0)

  (@guests else 0) - @offered()
}

// Returns none if the offers wouldn't fit.
pub fn Plan.with_guests(self, guests: Headcount?) -> Plan? {
  claim (result is none) == (@offered() > (guests else 0))
  claim if result is some(plan) { plan.guests == guests and identical(plan.offers, @offers) }

  if @offered() > (guests else 0) { return none }
  Plan { ..self, guests }
}

// Takes the place of any offer that the account has. Returns none if too few guests are left.
pub fn Plan.with_offer(self, account_id: Str, guests: Int) -> Plan? {
  require guests >= 1
  claim (result is none) == (guests > @left() + (@offer_of(account_id) else 0))
  claim if result is some(plan) {
    plan.offer_of(account_id) == guests and plan.differs_only_for(self, account_id)
  }

  var offers = copy @offers
  if guests > @left() + (@offer_of(account_id) else 0) { return none }
  offers[account_id] = guests
  Plan { ..self, offers }
}

pub fn Plan.without_offer(self, account_id: Str) -> Plan {
  claim result.offer_of(account_id) is none and result.differs_only_for(self, account_id)

  var offers = copy @offers
  _ = offers.swap_remove(account_id)
  Plan { ..self, offers }
}

pub spec fn Plan.differs_only_for(self, other: Plan, account_id: Str) -> Bool {
  @guests == other.guests and every cook: Text {
    cook == account_id or @offer_of(cook) == other.offer_of(cook)
  }
}
